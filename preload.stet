// Whether a load has more than one set of reactions. Two sets differ by a *preload*: changes that
// aren't all zero, but that cancel out.
part of body

// Returns true if no other reactions cancel the load.
fn Body.has_no_others(self, reactions: [Unreduced]) -> Bool {
  proved require @can_exert(values_of(reactions))
  claim result == @is_alone(values_of(reactions))

  // A one-way support that bears nothing can only take more, but any other can change either way.
  changes = Body(List.filled_by(@supports.size, i => {
    if reactions[i].is_zero() { @supports[i] } else { Support.joint(@supports[i].closed()) }
  }))

  proof @others_are_preloads(values_of(reactions), changes)
  changes.has_independent_joints() and changes.can_lift_off_each()
}

// Returns true if the joints have no preload among themselves.
fn Body.has_independent_joints(self) -> Bool {
  claim result == @first_joints_are_independent(@supports.size)
  claim if not result { not @has_no_preload() }

  var left_free = Freedom.resisting([])
  proof @no_joints_yet(left_free)
  for at, support in @supports {
    invariant @first_joints_come_to(at, left_free) and @first_joints_are_independent(at)

    if support.is_one_way() { continue }

    // A load that this joint and the earlier ones both resist could be passed between them.
    joint = support.closed()
    both = Freedom.in_series([copy left_free, joint])
    proof both.count_is_six()
    proof @next_joint_is_independent(at, left_free, both)
    if both.count() < 6 { return false }

    spec (before, added) = (left_free, joint)
    left_free = Freedom.in_parallel([left_free, joint])
    proof before.parallel_loads_are_sums(added, left_free)
    proof @next_joint_is_added(at, before, added, left_free)
  }

  true
}

// Returns true if the body can lift off each one-way support, so that no preload presses on any.
// Each motion that's found is independent of the earlier ones, so at most six have to be.
fn Body.can_lift_off_each(self) -> Bool {
  claim if result { @first_are_unloaded(@supports.size) } else { not @has_no_preload() }

  var motions = List<Unreduced>()
  for at, support in @supports {
    invariant @first_are_unloaded(at) and every motion in motions { @permits(motion.value()) }

    unit = support.unit_reaction() else continue
    proof @lifting_unloads(at)
    if motions.any(motion => unit.product_sign(motion) > 0) { continue }
    match take @solve(unit) {
      :escape(motion) => motions.push(motion)
      :reactions(reactions) => {
        proof @held_unit_is_a_preload(at, values_of(reactions))
        return false
      }
    }
  }

  true
}

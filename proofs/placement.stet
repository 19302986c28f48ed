// Why placing a support places all that it allows and exerts.
part of placement

// A one-way support whose unit reaction is placed has all its reactions and motions placed.
proof fn support_follows_its_unit(support: Support, frame: Frame, placed: Support) {
  require frame.is_rigid(), not support.is_joint(), not placed.is_joint()
  require placed.unit() == frame.placed_motor(support.unit())
  claim support.is_placed_as(placed, frame)

  prove every share: Rational {
    placed.reaction_at(share) == frame.placed_motor(support.reaction_at(share))
  } by {
    frames.multiples_stay(frame, support.unit(), share)
  }

  prove every motion: Motor {
    placed.permits(frame.placed_motor(motion)) == support.permits(motion)
  } by {
    frames.products_stay(frame, support.unit(), motion)
  }

  prove every load: Motor {
    placed.can_exert(frame.placed_motor(load)) == support.can_exert(load)
  } by {
    prove every share: Rational {
      (frame.placed_motor(load) == placed.reaction_at(share))
        == (load == support.reaction_at(share))
    } by {
      frames.placing_is_one_to_one(frame, load, support.reaction_at(share))
    }
  }
}

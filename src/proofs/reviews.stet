// The lemmas behind the review's claims.
part of reviews

// The verdicts' totals follow from the positions', the gaps' and the gifts'.
proof fn amounts_add_up(positions: [Position], gaps: [Gap], gifts: [Cost], judged: [Verdict]) {
  require gaps.size == positions.size, gifts.size == positions.size, judged.size == positions.size
  require every at, verdict in judged {
    verdict.overrun.units == overrun_cents(positions[at])
      and verdict.gives.units == spare_cents(positions[at]) - gaps[at].spare.units + gifts[at].units
  }

  claim judged.sum(verdict => verdict.overrun.units) == positions.sum(overrun_cents)
  claim judged.sum(verdict => verdict.gives.units)
    == positions.sum(spare_cents) - gaps.sum(gap => gap.spare.units) + gifts.sum(gift => gift.units)
  claim positions.sum(overrun_cents) - positions.sum(spare_cents)
    == positions.sum(used_cents) - budget_cents(positions)
  decreases positions.size

  last = positions.size - 1
  if last >= 0 {
    amounts_add_up(positions[..last], gaps[..last], gifts[..last], judged[..last])
  }
}

// Taking the agreed transfers out of the overruns leaves the gaps, which the limits were tested on.
proof fn agreed_parts_are_left_out(
  positions: [Position],
  gaps: [Gap],
  judged: [Verdict],
  granted: [Transfer],
  paired: [Transfer],
) {
  require gaps.size == positions.size, verdicts.are_on(judged, positions)
  require every move in granted { move.consent is not none }
  require every move in paired { move.consent is none }
  require every at, position in positions {
    gaps[at].over.units + brought_to(granted, position.line) == overrun_cents(position)
  }

  spec moves = granted + paired

  claim every verdict in judged {
    agreed_from(moves, verdict.line) == taken_from(granted, verdict.line)
      and agreed_to(moves, verdict.line) == brought_to(granted, verdict.line)
      and taken_from(moves, verdict.line)
        == taken_from(granted, verdict.line) + taken_from(paired, verdict.line)
      and brought_to(moves, verdict.line)
        == brought_to(granted, verdict.line) + brought_to(paired, verdict.line)
  }

  claim positions.sum(position => overrun_cents(position) - agreed_to(moves, position.line))
    == gaps.sum(gap => gap.over.units)

  prove every verdict in judged {
    agreed_from(moves, verdict.line) == taken_from(granted, verdict.line)
      and agreed_to(moves, verdict.line) == brought_to(granted, verdict.line)
  } by {
    // Only the first list's transfers are agreed.
    transfers.splits(granted, paired, verdict.line)
  }
}

// The verdicts have their positions' figures, so the rule reads the same from either.
proof fn flags_can_be_checked(shown: Review, positions: [Position], limits: Limits) {
  require verdicts.are_on(shown.verdicts, positions), carry_out(shown.transfers, shown.verdicts)
  require is_flagged_by_position(shown, positions, limits)
  claim is_flagged_rightly(shown, limits)

  prove shown.verdicts.map(verdict => approved_cents(verdict.approved))
    == positions.map(position => approved_cents(position.approved))
}

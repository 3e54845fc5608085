// Works out what every run gives the engineer: the table, the report and whether it's complete. It
// also keeps each position's outcome, from which the list of errors is made if one is asked for.
import half { F16 }
import ./accuracy { Errors }
import ./calibration { Position }
import ./error_list
import ./moving { Moved }
import ./packing
import ./planes { Request }
import ./report
import ./rounding { Outcome }

pub data Output {
  table: List<u8>,
  report: Text,
  is_complete: Bool,
  outcomes: List<Outcome>,  // These are for the list, so that it agrees with the table.
}

// Rules 1 to 5, as the controller sees them. Each position's slot has a rounding of its matrix,
// moved to the table's own plane, that meets both bounds, or is marked because there's none.
pub spec fn is_right_table(table: [u8], positions: [Position], bounds: Errors) -> Bool {
  table.size / 8 == positions.size and every slot, position in positions {
    truth = Moved { original: position.matrix, plane: packing.plane_in(table) }
    if packing.is_marked(table, slot) {
      rounding.cannot_be_stored(truth, bounds)
    } else {
      rounding.is_rounding_of(packing.matrix_at(table, slot), truth)
        and accuracy.meets(truth, packing.matrix_at(table, slot), bounds)
    }
  }
}

// Nothing follows the slots but the plane, if one was asked for.
pub spec fn has_right_plane(
  table: [u8],
  request: Request?,
  positions: [Position],
  bounds: Errors,
) -> Bool {
  match request {
    none => table.size % 8 == 0
    some(asked) => packing.has_plane(table)
      and planes.is_answer_to(asked, packing.plane_in(table), positions, bounds)
  }
}

// Rules 5 and 6. The report lists each marked slot, and the plane and the errors it gives are this
// table's.
pub spec fn is_right_report(
  text: [u8],
  table: [u8],
  positions: [Position],
  bounds: Errors,
) -> Bool {
  (every slot in 0..positions.size {
    if packing.is_marked(table, slot) { report.lists_failure(text, positions, slot) }
  })
    and (not packing.has_plane(table) or report.gives_plane(text, packing.plane_in(table)))
    and any outcomes: List<Outcome> {
      are_right(outcomes, positions, packing.plane_in(table), bounds)
        and packing.is_table_of(table, outcomes)
        and report.gives_best_tries(text, positions, outcomes, bounds)
        and report.gives_worst(text, positions, outcomes, bounds)
    }
}

// Rules 6 and 13. The list's rows are those of this table's slots.
pub spec fn is_right_list(list: [u8], table: [u8], positions: [Position], bounds: Errors) -> Bool {
  any outcomes: List<Outcome> {
    are_outcomes_in(outcomes, table, positions, bounds)
      and error_list.is_list_of(list, positions, outcomes, bounds)
  }
}

// An outcome is stored exactly when its slot has a matrix, and its errors are then that matrix's.
spec fn are_outcomes_in(
  outcomes: [Outcome],
  table: [u8],
  positions: [Position],
  bounds: Errors,
) -> Bool {
  are_right(outcomes, positions, packing.plane_in(table), bounds)
    and every slot, outcome in outcomes {
      truth = Moved { original: positions[slot].matrix, plane: packing.plane_in(table) }
      if outcome is :stored(rounding) {
        not packing.is_marked(table, slot)
          and accuracy.are_errors_of(rounding.errors, truth, packing.matrix_at(table, slot))
      } else {
        packing.is_marked(table, slot)
      }
    }
}

pub spec fn has_no_mark(table: [u8]) -> Bool {
  every slot in 0..table.size / 8 { not packing.is_marked(table, slot) }
}

spec fn are_right(outcomes: [Outcome], positions: [Position], plane: F16, bounds: Errors) -> Bool {
  outcomes.size == positions.size and every slot, outcome in outcomes {
    rounding.is_right(outcome, Moved { original: positions[slot].matrix, plane }, bounds)
  }
}

pub fn prepare(positions: [Position], bounds: Errors, request: Request?) -> Output {
  claim is_right_table(result.table, positions, bounds)
  claim has_right_plane(result.table, request, positions, bounds)
  claim is_right_report(result.report.bytes, result.table, positions, bounds)
  claim result.is_complete == has_no_mark(result.table)
  claim are_outcomes_in(result.outcomes, result.table, positions, bounds)

  plane = request.map(asked => planes.settle(asked, positions, bounds))
  outcomes = positions.map(position => {
    rounding.choose(Moved { original: position.matrix, plane: plane else moving.no_plane }, bounds)
  })

  // A stored entry is finite, so it can't be taken for the mark of a failure.
  table = packing.encode(outcomes, plane)

  Output {
    table,
    report: report.text(positions, outcomes, bounds, plane),
    is_complete: outcomes.all(outcome => outcome is :stored(_)),
    outcomes,
  }
}

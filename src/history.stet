// What it means for a whole job to be right, however many runs it took. Only claims use this, and
// it's never built.
import ./checkpoint { Counts }
import ./joiner { Joiner }
import ./matching { right_match }
import ./output { Record }
import ./records { Assignment, Position }

// The records that were taken from each input, and those that were written, each in their order.
pub spec data History {
  positions: List<Position> = [],
  assignments: List<Assignment> = [],
  records: List<Record> = [],
}

pub spec fn History.then(self, later: History) -> History {
  History {
    positions: @positions + later.positions,
    assignments: @assignments + later.assignments,
    records: @records + later.records,
  }
}

// Each position has one record, in order, with its right match among all the assignments. That
// includes those that were taken after it.
pub spec fn History.is_right(self) -> Bool {
  @records.size == @positions.size and every i, position in @positions {
    @records[i].reports(position, right_match(@assignments, position.collar, position.time))
  }
}

// The history is right, and the joiner and the counts are all that's needed to carry it on.
pub spec fn History.leads_to(self, joiner: Joiner, counts: Counts) -> Bool {
  @is_right()
    and counts.assigned == @records.count(record => record.status is :assigned)
    and counts.unassigned == @records.count(record => record.status is :unassigned)
    and joiner.stands_for(@assignments)
    and every position in @positions { joiner.has_located(position) }
}

// No animal is put in a paddock by an assignment that had expired, hadn't started or is another
// collar's. Nor is one called unassigned, or left in an older paddock, while a newer one is in
// force.
pub proof fn no_animal_is_misplaced(history: History) {
  require history.is_right()

  claim every record in history.records {
    if record.paddock is not none {
      any given in history.assignments {
        given.collar == record.collar
          and record.paddock == given.paddock
          and record.start == given.start
          and given.start <= record.time < given.expiry
      }
    }
  }

  claim every record in history.records {
    every given in history.assignments {
      if given.collar == record.collar and given.start <= record.time < given.expiry {
        record.status is :assigned and record.start is some(start) and given.start <= start
      }
    }
  }
}

// The records depend only on the inputs, and not on where the job was saved or stopped.
pub proof fn stops_make_no_difference(whole: History, resumed: History) {
  require whole.is_right() and resumed.is_right()
  require whole.positions == resumed.positions and whole.assignments == resumed.assignments

  claim whole.records == resumed.records
}

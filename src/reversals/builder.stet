// Builds a batch from a list of requests. This is where a user of the library starts.
import ./ach { Delivery }
import ./batch { Batch, cents }
import ./calendar { Window }
import ./entries { Direction, Original, Request, Reversal, restore_zero_spec }
import ./ledger { Ledger, are_new, is_carried_out_in, reversed, reversed_by, reversed_in }
import ./pairing { Originals }
import ./review { Reason, carries_out, is_first_reason }

pub data Rejection { request: Request, reason: Reason }
pub data Outcome { batch: Batch, rejections: List<Rejection> }

// Takes the requests in order, so of two that don't both fit, the first is carried out. `earlier`
// has to hold every earlier batch for these originals.
pub fn build(
  originals: Originals,
  requests: [Request],
  window: Window,
  earlier: Ledger,
  delivery: Delivery = :by_hand,
) -> Outcome {
  // It only fails if the amounts are so large that a control total could overflow.
  claim if are_ordinary(originals.all, requests.size) { succeeds }
  claim if succeeds { result.batch.date == window.batch_date }

  // This is the whole rule. Each row gets one answer, in order, which depends only on what was
  // carried out before it.
  claim if succeeds {
    are_answered_in_turn(
      requests, result.batch.records, result.rejections, originals.all, window, earlier, delivery,
    )
  }

  // The remaining claims follow from that one. They stay because each rules out a harm without
  // `are_answered_in_turn`, and so could catch a slip in it.
  //
  // Each record was asked for, and mirrors exactly one original that's in its window.
  claim if succeeds {
    are_asked_for(result.batch.records, requests, originals.all, window)
  }

  // Nobody gives back more than they were paid, or gets back more than they paid.
  claim if succeeds {
    are_within_amounts(result.batch.records, originals.all, earlier)
  }

  // No request is carried out twice.
  claim if succeeds { are_new(result.batch.records, earlier) }

  // No request is lost, however its row is repeated.
  claim if succeeds {
    every id: Text {
      requests.count(request => request.id == id)
        == result.batch.records.count(record => record.request == id)
          + result.rejections.count(rejection => rejection.request.id == id)
    }
  }

  // No rejected request could be added to the finished batch.
  claim if succeeds {
    are_justified(result.rejections, result.batch.records, originals.all, window, earlier, delivery)
  }

  var so_far = copy earlier, records = List<Reversal>(), rejections = List<Rejection>()
  for done, request in requests {
    invariant adds_up(so_far, earlier, records)
    invariant are_asked_for(records, requests, originals.all, window)
    invariant are_within_amounts(records, originals.all, earlier)
    invariant are_new(records, earlier)
    invariant if are_ordinary(originals.all, requests.size) {
      every record in records { record.amount.units <= ordinary_cents }
    }

    invariant records.size + rejections.size == done
    invariant are_justified(rejections, records, originals.all, window, earlier, delivery)
    invariant are_answered_in_turn(
      requests[..done],
      records,
      rejections,
      originals.all,
      window,
      earlier,
      delivery,
    )

    match review.review(request, originals, window, so_far, delivery) {
      :accepted(record) => {
        so_far.add(record)
        records.push(record)
      }
      :rejected(reason) => rejections.push(Rejection { request, reason })
    }
  }

  proof totals_fit(records)
  Outcome { batch: Batch.new(window.batch_date, records), rejections }
}

// However many batches are built, each from the ledger of those before it, they never add up to
// more than an original's amount or carry out a request twice.
pub proof fn is_safe_after(
  sent: [Batch],
  originals: Originals,
  requests: [Request],
  window: Window,
  earlier: Ledger,
  delivery: Delivery,
) {
  require earlier.is_for(sent)

  claim if build(originals, requests, window, earlier, delivery) returns outcome {
    every original in originals.all {
      reversed_in(sent + [outcome.batch], original.trace)
        <= max(original.amount.units, reversed_in(sent, original.trace))
    }
  }

  claim if build(originals, requests, window, earlier, delivery) returns outcome {
    every record in outcome.batch.records { not is_carried_out_in(sent, record.request) }
  }
}

// These aren't limits. They're sizes at which no control total can overflow.
const ordinary_cents = 1_000_000_000_000
const ordinary_count = 9_000_000

spec fn are_ordinary(originals: [Original], request_count: Int) -> Bool {
  request_count <= ordinary_count
    and every original in originals { original.amount.units <= ordinary_cents }
}

proof fn totals_fit(records: [Reversal]) {
  claim if every record in records { record.amount.units <= ordinary_cents } {
    every direction: Direction { cents(records, direction) <= ordinary_cents * records.size }
  }
}

spec fn are_asked_for(
  records: [Reversal],
  requests: [Request],
  originals: [Original],
  window: Window,
) -> Bool {
  every record in records {
    any request in requests { carries_out(record, request, originals, window) }
  }
}

// An original that earlier batches have already taken too much from gets no more records.
spec fn are_within_amounts(records: [Reversal], originals: [Original], earlier: Ledger) -> Bool {
  every original in originals {
    reversed_by(records, original.trace) == 0
      or total_reversed(original.trace, earlier, records) <= original.amount.units
  }
}

// Each reason is true once the batch is finished, so no rejected request could be added to it.
spec fn are_justified(
  rejections: [Rejection],
  records: [Reversal],
  originals: [Original],
  window: Window,
  earlier: Ledger,
  delivery: Delivery,
) -> Bool {
  every rejection in rejections {
    rejection.reason.applies(
      rejection.request,
      originals,
      window,
      delivery,
      is_used(rejection.request.id, earlier, records),
      total_reversed(restore_zero_spec(rejection.request.trace), earlier, records),
    )
  }
}

// The last request is answered by the last record or by the last rejection, and so on back to the
// first, with no answer left over.
spec fn are_answered_in_turn(
  requests: [Request],
  records: [Reversal],
  rejections: [Rejection],
  originals: [Original],
  window: Window,
  earlier: Ledger,
  delivery: Delivery,
) -> Bool {
  request = requests.last() else return records.is_empty() and rejections.is_empty()
  before = requests[..requests.size - 1]

  if records.last() is some(record) {
    rest = records[..records.size - 1]
    if carries_out(record, request, originals, window)
        and is_due(none, request, rest, originals, window, earlier, delivery)
        and are_answered_in_turn(before, rest, rejections, originals, window, earlier, delivery) {
      return true
    }
  }

  rejection = rejections.last() else return false
  rejection.request == request
    and is_due(rejection.reason, request, records, originals, window, earlier, delivery)
    and are_answered_in_turn(
      before,
      records,
      rejections[..rejections.size - 1],
      originals,
      window,
      earlier,
      delivery,
    )
}

// This is the first reason to reject the request when it comes after `records`, if there is one.
spec fn is_due(
  reason: Reason?,
  request: Request,
  records: [Reversal],
  originals: [Original],
  window: Window,
  earlier: Ledger,
  delivery: Delivery,
) -> Bool {
  is_repeat = is_used(request.id, earlier, records)
  cents_reversed = total_reversed(restore_zero_spec(request.trace), earlier, records)
  is_first_reason(reason, request, originals, window, delivery, is_repeat, cents_reversed)
}

// The ledger `so_far` holds the earlier batches and these records.
spec fn adds_up(so_far: Ledger, earlier: Ledger, records: [Reversal]) -> Bool {
  (every id: Text { so_far.reversals.has(id) == is_used(id, earlier, records) })
    and every trace: Text {
      reversed(so_far.reversals, trace) == total_reversed(trace, earlier, records)
    }
}

spec fn total_reversed(trace: Str, earlier: Ledger, records: [Reversal]) -> Int {
  reversed(earlier.reversals, trace) + reversed_by(records, trace)
}

spec fn is_used(id: Str, earlier: Ledger, records: [Reversal]) -> Bool {
  earlier.reversals.has(id) or any record in records { record.request == id }
}

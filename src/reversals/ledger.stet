// Remembers what has been reversed, in this batch and in earlier ones.
import maps
import ./batch { Batch }
import ./entries { RequestId, Reversal, Trace, has_lost_zero, restore_zero_spec, restore_zero }

pub type Ledger {
  pub readonly reversals: Map<Text, Reversal> = Map(),  // The key is the request's id.
  cents_by_trace: Map<Text, i128> = Map(),
}
  claim every trace: Text {
    (@cents_by_trace.get(trace) else 0) == reversed(@reversals, trace)
  }

// The cents that a ledger's reversals take from the original with this trace number.
pub spec fn reversed(reversals: Map<Text, Reversal>, trace: Str) -> Int {
  maps.sum(reversals, reversal => share(reversal, trace))
}

// The same, for a list of records.
pub spec fn reversed_by(records: [Reversal], trace: Str) -> Int {
  records.sum(record => share(record, trace))
}

// The same, for a list of batches.
pub spec fn reversed_in(batches: [Batch], trace: Str) -> Int {
  batches.sum(batch => reversed_by(batch.records, trace))
}

// The cents that one reversal takes from it.
spec fn share(reversal: Reversal, trace: Str) -> Int {
  if restore_zero_spec(reversal.trace) == trace { reversal.amount.units } else { 0 }
}

pub spec fn is_carried_out_in(batches: [Batch], id: Str) -> Bool {
  any batch in batches {
    any record in batch.records { record.request == id }
  }
}

// The ledger counts each record of these batches once, and nothing else.
pub spec fn Ledger.is_for(self, batches: [Batch]) -> Bool {
  (every id: Text { @reversals.has(id) == is_carried_out_in(batches, id) })
    and every trace: Text { reversed(@reversals, trace) == reversed_in(batches, trace) }
}

// No two of the records are for the same request, and the ledger has none of their requests.
pub spec fn are_new(records: [Reversal], earlier: Ledger) -> Bool {
  every index, record in records {
    not earlier.reversals.has(record.request)
      and every before in 0..index { records[before].request != record.request }
  }
}

pub fn Ledger.new() -> Ledger {
  claim result.reversals.is_empty() and result.is_for([])

  Ledger {}
}

pub fn Ledger.has(self, request: RequestId) -> Bool { @reversals.has(request) }

// The trace number has to be in full, as those in `Originals` are.
pub fn Ledger.cents_reversed(self, trace: Trace) -> i128 {
  claim result == reversed(@reversals, trace)

  @cents_by_trace.get(trace) else 0
}

pub fn Ledger.add(edit self, reversal: Reversal) {
  require not @has(reversal.request)

  claim every id: Text {
    @reversals.has(id) == (id == reversal.request or (old @reversals).has(id))
  }

  claim every trace: Text {
    reversed(@reversals, trace) == reversed(old @reversals, trace) + share(reversal, trace)
  }

  @reversals[reversal.request] = reversal

  // Earlier releases saved trace numbers without their lost zero, and that money is still gone.
  // `restore_zero` makes this test too, but always returns a copy, which most records don't need.
  if has_lost_zero(reversal.trace) {
    @cents_by_trace.get_or_insert(restore_zero(reversal.trace), 0) += reversal.amount.units
  } else {
    @cents_by_trace.get_or_insert(reversal.trace, 0) += reversal.amount.units
  }
}

// Two records are for the same request, so they can't both have come from this library.
pub data RepeatedRequest { id: RequestId }

RepeatedRequest is Shown {
  fn text(self) -> LogLine { "request {@id} was already carried out" }
}

// Returns the ledger with all the records of a batch added.
pub fn Ledger.with_batch(take self, batch: Batch) -> Ledger {
  claim succeeds == are_new(batch.records, old self)

  claim if succeeds {
    every id: Text {
      result.reversals.has(id)
        == ((old @reversals).has(id) or batch.records.any(record => record.request == id))
    }
  }

  claim if succeeds {
    every trace: Text {
      reversed(result.reversals, trace)
        == reversed(old @reversals, trace) + reversed_by(batch.records, trace)
    }
  }

  var ledger = self
  for record in batch.records {
    if ledger.has(record.request) { fail RepeatedRequest { id: record.request } }
    ledger.add(record)
  }

  ledger
}

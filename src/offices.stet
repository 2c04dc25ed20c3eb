// All that the office keeps from one day to the next.
import json { Json }
import ./ledgers { Ledger }
import ./names

pub data Office {
  list_text: Text,
  draft_text: Text,
  // The interface copies its state at every key, and this is the one part that grows.
  ledger: Frozen<Ledger>,
}

pub Office is Json { is_saved = true }

pub fn Office.new() -> Office {
  Office { list_text: names.example_list, draft_text: "", ledger: Frozen.of(Ledger.new()) }
}

// Each volcano's engine, as it was last edited. They're saved under separate keys, so that neither
// a damaged engine nor an edit in another tab can cost a different volcano its own.
import ./rules/engine { Engine }
import ./rules/volcanoes { Volcano }

import json

// An engine that the browser wouldn't save is still kept until a reload.
var unsaved = Map<Text, Engine>()

fn key_of(volcano: Volcano) -> Text { "cork-engine-rigging-{volcano.numeral}" }

pub fn is_unsaved(volcano: Volcano) -> Bool { @unsaved.has(key_of(volcano)) }

pub fn engine_of(volcano: Volcano) -> Engine? {
  if @unsaved.get(key_of(volcano)) is some(engine) { return engine }
  text = try Storage.get(:local, key_of(volcano))
  json.decode_saved<Engine>(text) catch _ { return none }
}

pub fn keep(volcano: Volcano, engine: Engine) {
  // It can't overwrite the register, or another volcano's engine.
  claim before Storage.set(_, key, _) { key == "cork-engine-rigging-{volcano.numeral}" }

  if Storage.set(:local, key_of(volcano), json.encode(engine)) {
    _ = @unsaved.swap_remove(key_of(volcano))
  } else {
    @unsaved[key_of(volcano)] = engine
  }
}

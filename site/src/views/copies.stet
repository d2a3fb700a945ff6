// The buttons that carry the casebook to another browser, as a file.
import uploads { FileButton }
import ../cases/casebook { Loaded }
import ../game

fn save() {
  text = game.copy_text()
  Files.download(Files.from_bytes("painted-smile-casebook.json", "application/json", text))
}

pub view Copies() {
  // These aren't toasts, since one would cover the casebook's Close button on a phone.
  var messages = List<Text>()

  action load(file: File) {
    queue if running

    @messages = []
    if await Files.read_text(file) is some(text) and game.load(text) is some(loaded) {
      @messages = messages_for(loaded)
    } else {
      @messages = ["That file couldn't be read as a casebook."]
    }
  }

  <div class="copies">
    <button on.click={save()}>"Save a copy"</button>
    <FileButton
      accept=".json,application/json"
      multiple={false}
      on.files={for file in value { load(file) }}
    >
      "Load a copy"
    </FileButton>
    <div class="outcome" role="status">
      for message in @messages { <p>{message}</p> }
    </div>
  </div>
}

fn messages_for(loaded: Loaded) -> List<Text> {
  count = match loaded.changed {
    0 => "Nothing new in that copy."
    else => "Loaded {loaded.changed.with_noun("case", "cases")}."
  }

  match loaded.kept {
    [] => [count]
    [only] => [count, "Case {only} is already closed here, so it stays as it is."]
    else => [
      count,
      "{loaded.kept.size.with_commas()} cases are already closed here, so they stay as they are.",
    ]
  }
}

// The buttons that carry the casebook to another browser, as a file.
import uploads { FileButton }
import ../cases/casebook { Loaded }
import ../saving

fn save() {
  text = saving.casebook.value.copy_text()
  Files.download(Files.from_bytes("painted-smile-casebook.json", "application/json", text))
}

pub view Copies() {
  // These aren't toasts, since one would cover the casebook's Close button on a phone.
  var messages = List<Text>()

  action load(file: File) {
    queue if running

    @messages = []
    if await Files.read_text(file) is some(text) and saving.load(text) is some(loaded) {
      @messages = messages_for(loaded)
    } else {
      @messages = ["That file couldn't be read as a casebook."]
    }
  }

  <div class="copies">
    <button on.click={save()}>"Save a copy"</button>
    <FileButton
      accept=".json,application/json"
      multiple={false}
      on.files={for file in value { load(file) }}
    >
      "Load a copy"
    </FileButton>
    <div class="outcome" role="status">
      for message in @messages { <p>{message}</p> }
    </div>
  </div>
}

fn messages_for(loaded: Loaded) -> List<Text> {
  count: Text = match loaded.changed {
    0 => "Nothing new in that copy."
    else => "Loaded {loaded.changed.with_noun("case", "cases")}."
  }

  [count]
    + staying(loaded.closed, "is", "are", "already closed here")
    + staying(loaded.ahead, "has", "have", "examinations here that the copy lacks")
}

fn staying(cases: [Int], verb: Str, plural_verb: Str, reason: Str) -> List<Text> {
  match cases {
    [] => []
    [only] => ["Case {only} {verb} {reason}, so it stays as it is."]
    else => ["{cases.size.with_commas()} cases {plural_verb} {reason}, so they stay as they are."]
  }
}

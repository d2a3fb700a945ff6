// The buttons that carry the casebook to another browser, as a file.
import icons { Icon }
import ../game

fn save() {
  text = game.copy_text()
  Files.download(Files.from_bytes("painted-smile-casebook.json", "application/json", text))
}

pub view Copies() {
  <div class="copies">
    <button on.click={save()}><Icon name={icons.download}/>"Save a copy"</button>
  </div>
}

// The form in which a student reports, drawn as a calculator. Its screen is an ordinary field.
import calls
import icons { Icon }
import ../../share/limits { Number, read_number }

pub view Keypad(on.report: Number?) {
  var typed = ""

  fn send() {
    number = read_number(@typed)
      else fail calls.invalid("Type the number that's on your calculator, such as 42.")
    await on.report(number)
    @typed = ""
  }

  <form class="keypad" on.submit={await send()}>
    <label>
      "Number on your calculator"
      <input
        class="display"
        value={edit @typed}
        inputmode="numeric"
        autocomplete="off"
        placeholder="#"
        data-never-store=""
      />
    </label>
    <div class="keys">
      for digit in [7, 8, 9, 4, 5, 6, 1, 2, 3, 0] {
        <button type="button" on.click={@typed += "{digit}"}>"{digit}"</button>
      }
      <button
        type="button"
        aria-label="Erase"
        on.click={@typed = Text(@typed.first_bytes(max(0, @typed.size - 1)))}
      >
        <Icon name={icons.delete}/>
      </button>
      <button class="send">"Send"</button>
    </div>
    <button type="button" class="none" on.click={await on.report(none)}>"I don't have one"</button>
  </form>
}

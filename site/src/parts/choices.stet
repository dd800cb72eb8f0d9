// Rows of chips to choose from. They're the browser's own radio buttons and checkboxes underneath.
import page

pub view OneOf<T: Equal + Owned + Copy>(
  legend: Str,
  options: [T],
  chosen: T,
  label: view(T),
  on.choose: T,
  ...fieldset,
) {
  var group = page.uuid()

  <fieldset ...>
    <legend>{legend}</legend>
    <div class="chips">
      for i, option in options key i {
        <label class="choice">
          <input
            type="radio"
            name="choice-{@group}"
            checked={option == chosen}
            on.change={on.choose(option)}
          />
          label(option)
        </label>
      }
    </div>
  </fieldset>
}

// `on.choose` gets all that are then chosen, in the options' order.
pub view SomeOf<T: Equal + Owned + Copy>(
  legend: Str,
  options: [T],
  chosen: [T],
  label: view(T),
  on.choose: List<T>,
) {
  <fieldset>
    <legend>{legend}</legend>
    <div class="chips">
      for i, option in options key i {
        <label class="choice">
          <input
            type="checkbox"
            checked={chosen.has(option)}
            on.change={on.choose(options.filter(it => if it == option {
              checked
            } else {
              chosen.has(it)
            }))}
          />
          label(option)
        </label>
      }
    </div>
  </fieldset>
}

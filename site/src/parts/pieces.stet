// A field for choosing several garments, from a list or by typing part of a name.
import text_search
import widgets/combobox { MultiSelect, Option }
import ../rules/garment { Garment, Id }
import ./drawing { Drawing }

// It tells of each piece that's added or taken out, so that another tab's choices aren't undone.
pub view PieceField(
  label: Str,
  placeholder: Str,
  chosen: List<Garment>,
  offered: List<Garment>,
  note: view(Garment),
  on.add: Id,
  on.remove: Id,
) {
  var typed = ""
  live found = offered.filter(it => text_search.contains(it.details.name, @typed))

  fn choose(options: List<Option>) {
    added = offered.filter(it => has(options, it) and not chosen.has(it))
    removed = chosen.filter(it => not has(options, it))
    for garment in added { on.add(garment.id) }
    for garment in removed { on.remove(garment.id) }
  }

  <MultiSelect
    aria-label={label}
    placeholder={placeholder}
    chosen={chosen.map(option_for)}
    options={@found.map(option_for)}
    no_options="There's no such piece to add."
    on.search={@typed = value}
    on.change={choose(value)}
  >
    view row(option) {
      if offered.first_where(it => option_for(it) == option) is some(garment) {
        <span class="offer">
          <Drawing garment={garment}/>
          <span>{option.label}</span>
          <small class="muted">note(garment)</small>
        </span>
      }
    }
  </MultiSelect>
}

fn option_for(garment: Garment) -> Option {
  Option { value: "{garment.id}", label: garment.details.name }
}

fn has(options: [Option], garment: Garment) -> Bool { options.has(option_for(garment)) }

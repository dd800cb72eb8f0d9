// Links to a garment's own screen.
import ../rules/garment { Garment }
import ./drawing { Drawing }

// A row's worth: a small drawing, the name, and anything else under it.
pub view GarmentLink(garment: Garment, children: view(), ...a) {
  <a class="named" class.is-removed={garment.is_removed()} href="/wardrobe/{garment.id}" ...>
    <Drawing garment={garment}/>
    <span class="words">
      <span class="name">{garment.details.name}</span>
      children()
    </span>
  </a>
}

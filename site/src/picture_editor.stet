// The dialog in which a teacher arranges a message's picture, by pointer, finger or keys.
import editing { Draft }
import icons { Icon }
import widgets/dialog
import ../../share/pictures { max_stickers, Picture, stage_height, stage_width, Sticker, Thing }
import ./message_card { Floor, StickerView }

// It shows the set's draft and changes it directly, since a copy would miss what another device
// saves. The set's own form has the Cancel.
pub view PictureEditor(title: Str, edit picture: Draft<Picture>, on.close) {
  live stickers = @picture.value() else []
  var selected: Int? = none

  // Each lands to the right of the one before, so that it doesn't hide it.
  fn add(thing: Thing) {
    var sticker = Sticker { thing, x: 0, y: 0 }
    sticker.move_to(100 + @stickers.size % 3 * 100, 200 - @stickers.size / 3 * 40)
    @selected = @stickers.size
    change(edit @picture, (edit all) => all.push(sticker))
  }

  <dialog.Dialog class="picture-editor" aria-label={title} on.close={on.close()}>
    <h2>{title}</h2>
    <div class="workbench">
      <div class="stack">
        <Stage picture={edit @picture} selected={edit @selected}/>
        <StickerTools picture={edit @picture} selected={edit @selected}/>
      </div>
      <div class="things" role="group" aria-label="Things to add">
        for thing in Thing.all {
          <button
            type="button"
            aria-label="Add {thing.label()}"
            title={thing.label()}
            disabled={@stickers.size >= max_stickers}
            on.click={add(thing)}
          >
            <img src="/things/{thing.name}.svg" alt=""/>
          </button>
        }
      </div>
    </div>
    <footer class="row">
      <p class="muted">
        "Tap a thing to add it. Drag it into place, or use the arrow keys. Enter selects it."
      </p>
      <button type="button" class="primary end" on.click={on.close()}>"Done"</button>
    </footer>
  </dialog.Dialog>
}

// Every change to a picture goes through this. Its things have no key, so the form takes the
// picture as one part, and nothing is lost by replacing it whole.
fn change(edit picture: Draft<Picture>, make_change: fn(edit List<Sticker>)) {
  var stickers: List<Sticker> = picture.value() else []
  make_change(edit stickers)
  picture.set(Picture.of(stickers) else panic("the palette stops at the limit"))
}

view Stage(edit picture: Draft<Picture>, edit selected: Int?) {
  live stickers = @picture.value() else []

  // While a sticker is dragged, this is how far its center is from the pointer.
  var grip: (Int, Int)? = none

  fn grab(pointer: PointerEvent) {
    if pointer.target_is_self { @selected = none }
    sticker = @stickers.get(@selected else return) else return
    (x, y) = on_stage(pointer)
    @grip = (sticker.x - x, sticker.y - y)
  }

  fn drag(pointer: PointerEvent) {
    (dx, dy) = @grip else return
    (x, y) = on_stage(pointer)

    // Another device may have removed the thing that's being dragged.
    if @selected is some(i) and i < @stickers.size {
      change(edit @picture, (edit all) => all[i].move_to(x + dx, y + dy))
    }
  }

  fn nudge(position: Int, dx: Int, dy: Int) {
    @selected = position
    (x, y) = (@stickers[position].x, @stickers[position].y)
    change(edit @picture, (edit all) => all[position].move_to(x + dx, y + dy))
  }

  <svg
    class="stage"
    viewBox="0 0 {stage_width} {stage_height}"
    role="group"
    aria-label="Picture"
    on.pointerdown={grab(event)}
    on.pointermove={drag(event)}
    on.pointerup={@grip = none}
    on.pointercancel={@grip = none}
  >
    <Floor/>
    // The focus doesn't select a thing, since Tab passes the others on its way to the tools.
    for i, sticker in @stickers key i {
      <StickerView
        sticker={sticker}
        class.selected={@selected == i}
        role="button"
        tabindex="0"
        aria-label={sticker.thing.label()}
        aria-pressed={@selected == i}
        on.pointerdown={@selected = i}
        on.keydown.enter.prevent={@selected = i}
        on.keydown.space.prevent={@selected = i}
        on.keydown.left.prevent={nudge(i, -10, 0)}
        on.keydown.right.prevent={nudge(i, 10, 0)}
        on.keydown.up.prevent={nudge(i, 0, -10)}
        on.keydown.down.prevent={nudge(i, 0, 10)}
      />
    }
  </svg>
}

fn on_stage(pointer: PointerEvent) -> (Int, Int) {
  scale = F64(stage_width) / max(pointer.width, 1.0)
  (
    (pointer.x * scale).round().to_int_clamped(0, stage_width),
    (pointer.y * scale).round().to_int_clamped(0, stage_height),
  )
}

view StickerTools(edit picture: Draft<Picture>, edit selected: Int?) {
  fn move_to_layer(position: Int, layer: Int) {
    change(edit @picture, (edit all) => {
      sticker = all.remove(position)
      all.insert(layer, sticker)
    })

    @selected = layer
  }

  fn remove(position: Int) {
    @selected = none
    change(edit @picture, (edit all) => { _ = all.remove(position) })
  }

  <div class="sticker-tools" role="group" aria-label="Change the selected thing">
    if @selected is some(i) and i < @picture.size {
      <Tool
        label="Bigger"
        icon={icons.zoom_in}
        on.click={change(edit @picture, (edit all) => all[i].grow(20))}
      />
      <Tool
        label="Smaller"
        icon={icons.zoom_out}
        on.click={change(edit @picture, (edit all) => all[i].grow(-20))}
      />
      <Tool
        label="Flip"
        icon={icons.flip_horizontal_2}
        on.click={change(edit @picture, (edit all) => all[i].is_flipped = not all[i].is_flipped)}
      />
      <Tool
        label="Turn"
        icon={icons.rotate_cw}
        on.click={change(edit @picture, (edit all) => all[i].turn())}
      />
      <Tool
        label="In front"
        icon={icons.bring_to_front}
        on.click={move_to_layer(i, @picture.size - 1)}
      />
      <Tool label="Behind" icon={icons.send_to_back} on.click={move_to_layer(i, 0)}/>
      <Tool label="Remove" icon={icons.trash_2} on.click={remove(i)}/>
    }
  </div>
}

view Tool(label: Str, icon: icons.Drawing, ...button) {
  <button type="button" class="ghost" ...><Icon name={icon}/>{label}</button>
}

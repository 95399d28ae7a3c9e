import browser
import icons { Icon }
import widgets/menus
import ../changes
import ../earlier
import ../paint/graphics
import ../rules/shelf { Candy, capacity }
import ../rules/thumbnail { Thumbnail, flavors_in, side }
import ../words

pub view EarlierMenu() {
  <menus.Popover class="ghost" popup_label="Earlier candies" popup_class="earlier">
    view label() { "Earlier candies" <Icon name={icons.chevron_down}/> }
    <Candies/>
  </menus.Popover>
}

view Candies() {
  // A tab that was frozen may have missed another's change.
  task catch_up { earlier.refresh() }

  <p>"This list holds the newest {capacity}."</p>
  if earlier.damaged_count > 0 {
    <p class="warning">
      "{earlier.damaged_count.with_noun("earlier candy", "earlier candies")} couldn't be read."
    </p>
  }

  match earlier.listed {
    none if earlier.is_refused => <p class="warning">
      "This browser won't let the page read the list."
    </p>
    none => <p>"Loading…"</p>
    some(listed) if listed.entries.is_empty() => <p>
      "When an example, Start blank, Clear the pad, Fresh rod or Remove this rod replaces a candy of yours, it's kept here."
    </p>
    some(listed) => <ol class="candies">
      for entry in listed.entries { <li><Choice candy={entry.candy}/></li> }
    </ol>
  }
}

view Choice(candy: Frozen<Candy>) {
  <button
    class="ghost"
    on.click={
      menus.close_popover()
      changes.open(candy.recipe)
    }
  >
    <canvas
      width={side}
      height={side}
      aria-hidden="true"
      key={graphics.restarts}
      on.mount={paint(element, candy.thumbnail)}
    ></canvas>
    {words.contents(candy.recipe)}
  </button>
}

fn paint(canvas: HTMLCanvasElement, picture: Thumbnail) {
  pen = canvas.get_context("2d") else return
  image = pen.create_image_data(side, side)
  image.data.update(pixels => {
    for i, pixel in flavors_in(picture) {
      taste = pixel else continue
      for channel, level in [taste.red, taste.green, taste.blue, 255] {
        pixels[4 * i + channel] = level
      }
    }
  })

  pen.put_image_data(image, 0, 0)
}

import icons { Icon }
import widgets/menus
import ../changes
import ../earlier
import ../paint/canvas { Canvas }
import ../paint/thumbnails
import ../rules/shelf { Candy, capacity }
import ../rules/thumbnail { side }
import ../words

pub view EarlierMenu() {
  <menus.Popover class="ghost" popup_label="Earlier candies" popup_class="earlier">
    view label() { "Earlier candies" <Icon name={icons.chevron_down}/> }
    <Candies/>
  </menus.Popover>
}

view Candies() {
  // A tab that was frozen may have missed another's change.
  task catch_up { earlier.refresh() }

  <p>"This list holds the newest {capacity}."</p>
  if earlier.damaged_count > 0 {
    <p class="warning">
      "{earlier.damaged_count.with_noun("earlier candy", "earlier candies")} couldn't be read."
    </p>
  }

  match earlier.listed {
    none if earlier.is_refused => <p class="warning">
      "This browser won't let the page read the list."
    </p>
    none => <p>"Loading…"</p>
    some(listed) if listed.entries.is_empty() => <p>
      "When an example, Start blank, Clear the pad, Fresh rod or Remove this rod replaces a candy of yours, it's kept here."
    </p>
    some(listed) => <ol class="candies">
      for entry in listed.entries { <li><Choice candy={entry.candy}/></li> }
    </ol>
  }
}

view Choice(candy: Frozen<Candy>) {
  <button
    class="ghost"
    on.click={
      menus.close_popover()
      changes.open(candy.recipe)
    }
  >
    <Canvas
      shows={candy.thumbnail}
      units={F64(side)}
      paint={pen => thumbnails.paint(pen, candy.thumbnail)}
      pace={:has_no_prints}
      width={side}
      height={side}
      aria-hidden="true"
    />
    {words.contents(candy.recipe)}
  </button>
}

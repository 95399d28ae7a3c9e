// The things that can be done to the rod, with a tab for each.
import icons { Icon }
import widgets/tabs
import ../hands
import ../kitchen
import ../rules/face { Jacket }
import ../rules/flavor { Flavor }
import ../rules/rod { slice_length }
import ../shapes/mold { Mold }
import ../words
import ./bundle_tool { BundleTool }
import ./swatches { Drop, Swatches }

table Tool | label: Str {
  roll     | "Roll"
  pinch    | "Pinch"
  bundle   | "Bundle"
  wrap     | "Wrap"
  slice    | "Slice"
}

table Stretch | label: Str      | factor: F64 {
  little      | "A little"      | 1.25
  double      | "Twice as long" | 2.0
  half        | "Half as wide"  | 4.0
}

var tool = Tool.roll
var sheet = Flavor.cherry
var stripe = Flavor.vanilla

pub view ToolPanel() {
  <section class="panel tool-panel" aria-label="Tools">
    <tabs.Tabs
      id="tools"
      aria-label="Tools"
      items={Tool.all}
      selected={@tool}
      on.select={@tool = value}
    >
      view label(tab) { {tab.label} }
    </tabs.Tabs>
    <tabs.Panel id="tools" class="tool">
      match @tool {
        :roll => <RollTool/>
        :pinch => <PinchTool/>
        :bundle => <BundleTool/>
        :wrap => <WrapTool/>
        :slice => <SliceTool/>
      }
    </tabs.Panel>
  </section>
}

view RollTool() {
  <p>
    <b>"Rub back and forth over the rod"</b>
    " to roll it, or choose a size here. The picture shrinks, and the sugar goes into length."
  </p>
  <div class="sizes">
    for stretch in Stretch.all {
      <button aria-label={stretch.label} on.click={hands.roll(kitchen.chosen, stretch.factor)}>
        <span class="sample">
          <span
            style.width="{stretch.factor * 25.0}%"
            style.height="{36.0 / stretch.factor.sqrt()}px"
          ></span>
        </span>
        <span>
          {stretch.label}
          <small>{hands.forecast_roll(stretch.factor)}</small>
        </span>
      </button>
    }
  </div>
}

view PinchTool() {
  <p>
    "Pinching squeezes the picture into a new shape. If you bundle the rod next, that shapes its petals."
  </p>
  <div class="choices molds">
    for form in Mold.all {
      <button
        aria-pressed={kitchen.rod.shape == :pinched(form)}
        on.click={hands.work(:pinch(form))}
      >
        <svg viewBox="-1.7 -1.7 3.4 3.4" aria-hidden="true">
          <polygon points={corners_of(form)}/>
        </svg>
        {form.label}
      </button>
    }
  </div>
}

fn corners_of(form: Mold) -> Text {
  form.outline().edge().map(point => "{point.x.to_fixed(2)},{point.y.to_fixed(2)}").join(" ")
}

view WrapTool() {
  <p>
    "A jacket follows the rod's shape. Packing fills the gaps around a pinched or bundled rod, and makes it round again."
  </p>
  <Swatches label="Sugar" chosen={@sheet} on.choose={@sheet = value}/>
  <Swatches label="Stripes" chosen={@stripe} on.choose={@stripe = value}/>
  <div class="choices large">
    <button on.click={hands.work(:wrap(Jacket { flavor: @sheet, stripe: @sheet }))}>
      <Icon name={icons.circle}/>"Plain jacket"
    </button>
    <button on.click={hands.work(:wrap(Jacket { flavor: @sheet, stripe: @stripe }))}>
      <Icon name={icons.circle_dashed}/>"Striped jacket"
    </button>
    <button on.click={hands.work(:pack(@sheet))}>
      <Icon name={icons.paint_bucket}/>"Pack the gaps"
    </button>
  </div>
}

view SliceTool() {
  live most = kitchen.current.most_slices(kitchen.chosen)

  <p>
    "Each slice takes {words.width(F64(slice_length))} of the rod. Cut a few, work the rest some more, and cut again for an assortment."
  </p>
  <div class="choices large">
    <button on.click={hands.work(:slice(1))}><Drops count={1}/>"Cut one"</button>
    <button on.click={hands.work(:slice(6))}><Drops count={6}/>"Cut six"</button>
    <button disabled={@most == 0} on.click={hands.work(:slice(@most))}>
      <Drops count={12}/>
      if @most > 1 { "Cut all {@most}" } else { "Cut the rest" }
    </button>
  </div>
}

view Drops(count: Int) {
  <span class="drops">
    for i in 0..count { <Drop taste={Flavor.all[1 + i % 8]}/> }
  </span>
}

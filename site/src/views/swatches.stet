import ../rules/flavor { Flavor }

// A row of flavors, of which one is chosen.
pub view Swatches(label: Str, chosen: Flavor, on.choose: Flavor) {
  <div class="swatches" role="group" aria-label={label}>
    <span class="caption">"{label} " <b>{chosen.label}</b></span>
    for taste in Flavor.all {
      <button
        type="button"
        class="plain"
        aria-label="{label}: {taste.label}"
        aria-pressed={taste == chosen}
        data-tip={taste.label}
        on.click={on.choose(taste)}
      >
        <Drop taste={taste}/>
      </button>
    }
  </div>
}

pub view Drop(taste: Flavor) {
  <span class="drop" style.background-color="rgb({taste.red} {taste.green} {taste.blue})"></span>
}

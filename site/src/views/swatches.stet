// A choice of glass, from the lowest color to the highest.
import ../rules/color { Color }

pub view Swatches(label: Literal, chosen: Color?, is_optional: Bool = false, on.choose: Color?) {
  <div class="swatches" role="radiogroup" aria-label={label}>
    <span>{label}</span>
    <span class="reading">{reading(chosen)}</span>
    <div class="beads">
      for color in Color.all {
        <input
          type="radio"
          name={label}
          aria-label="{label}: {color.label}"
          style.background-color={color.paint}
          checked={chosen == color}
          on.change={on.choose(color)}
        />
      }
      if is_optional {
        <input
          class="none"
          type="radio"
          name={label}
          aria-label="{label}: None"
          checked={chosen is none}
          on.change={on.choose(none)}
        />
      }
    </div>
  </div>
}

fn reading(chosen: Color?) -> Text {
  color = chosen else return "None"
  sign = if color.height > 0 { "+" } else if color.height < 0 { "−" } else { "" }
  "{color.label}, height {sign}{color.height.abs()}"
}

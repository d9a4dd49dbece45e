// One piece in the planner's list.
import icons { Icon }
import ./planning { Entry, Kind }
import ./rules/shapes { half_width_step, own_heights, widest_half }
import ./slider { Slider }
import ./words

pub view PieceRow(entry: Entry) {
  place = planning.entries.find_where(other => other.id == entry.id) else return
  name = "piece {place + 1}"

  <div class="piece">
    <select
      id="piece-{entry.id}"
      aria-label="Kind of {name}"
      value={entry.kind}
      on.change={planning.set_kind(entry.id, value)}
    >
      for kind in Kind.all { <option value={kind.name}>{kind.title()}</option> }
    </select>
    if planning.plan.twigs_to_clear(place) is some(twigs) {
      <span class="to-clear">{words.to_clear(twigs)}</span>
    }
    <button
      class="icon ghost remove"
      aria-label="Remove {name}"
      on.click={planning.remove(entry.id)}
    >
      <Icon name={icons.trash_2}/>
    </button>
    if entry.kind == :own { <HalfWidths entry={entry} name={name}/> }
  </div>
}

view HalfWidths(entry: Entry, name: Str) {
  <div class="half-widths">
    <small>"Half-widths in cm, from the ground up"</small>
    for level, height in own_heights key level {
      <Slider
        aria-label="Half-width of {name} at {height} cm"
        min="0"
        max={widest_half}
        step={half_width_step}
        number={entry.half_widths[level]}
        on.set={planning.set_half_width(entry.id, level, value)}
      >
        "At {height} cm: " <b>"{entry.half_widths[level]}"</b>
      </Slider>
    }
  </div>
}

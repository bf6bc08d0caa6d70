// A blueprint of the yacht, with each part colored by what's known of it.
import ../rules/parts { Part }
import ./outlines { fittings, number_at, outline, waterline }
import ./tones { Tone, Tones }

// It's a shortcut for the pointer. Wherever it has numbers, a list beside it does the same job.
pub view Drawing(tones: Tones, is_numbered: Bool = false, selected: Part? = none, on.pick: Part) {
  <svg class="blueprint" class.numbered={is_numbered} viewBox="0 0 720 540" aria-hidden="true">
    for part in Part.all {
      <path
        class="part"
        role="presentation"
        class.selected={part == selected}
        d={outline(part)}
        data-part={part}
        data-tone={tones.get(part)}
        on.click={on.pick(part)}
      >
        <title>{part.label}</title>
      </path>
    }
    <g class="fittings">
      for lines in fittings { <path d={lines}/> }
      <path d={waterline}/>
    </g>
    if is_numbered {
      for part in Part.all {
        (x, y) = number_at(part)
        <g
          class="pin"
          role="presentation"
          class.selected={part == selected}
          on.click={on.pick(part)}
        >
          <circle cx={x} cy={y} r="11"/>
          <text x={x} y={y}>"{Int(part) + 1}"</text>
        </g>
      }
      <g class="captions">
        <text x="180" y="524">"Rig and underwater"</text>
        <text x="444" y="524">"Hull and deck"</text>
        <text x="624" y="524">"Below deck"</text>
      </g>
    }
  </svg>
}

pub view Legend(entries: [(Tone, Str)]) {
  <ul class="legend" aria-label="Key to the drawing">
    for (tone, label) in entries key tone { <li><span data-tone={tone}></span>{label}</li> }
  </ul>
}

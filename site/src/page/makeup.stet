// What a stream is made of.
import ../rules/forecast { Stream }
import ../rules/materials { Material }
import ./swatch { Swatch }
import ./words

// The materials of a stream, from the most to the least, as a bar and then in words.
pub view Makeup(stream: Stream) {
  present = Material.all.filter(material => stream.rate(material) > 0.0)
  ranked = present.sorted_by(material => -forecast.tenths_of_percent(stream.purity(material)))

  <div class="makeup">
    if ranked.is_empty() { <p class="muted">"Nothing comes this way."</p> }
    <div class="bar" aria-hidden="true">
      for material in ranked {
        <span style.flex-grow="{stream.purity(material) * 1000.0}">
          <Swatch material={material}/>
        </span>
      }
    </div>
    <ul>
      for material in ranked {
        <li>
          <Swatch material={material}/>"{words.percent(stream.purity(material))} {material.name}"
        </li>
      }
    </ul>
  </div>
}

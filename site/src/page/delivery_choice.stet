// The open floor's choice of delivery, and what's in the chosen one.
import ../rules/deliveries { Delivery }
import ../rules/materials { Material }
import ./game
import ./swatch { Swatch }

pub view DeliveryChoice() {
  mix = game.plan.mix()

  <div class="delivery">
    <label>
      "Delivery"
      <select value={game.delivery} on.change={game.choose_delivery(value)}>
        for delivery in Delivery.all {
          <option value={delivery.name}>{delivery.title}</option>
        }
      </select>
    </label>
    <ul>
      for material in Material.all {
        <li><Swatch material={material}/>"{mix.of(material)}% {material.name}"</li>
      }
    </ul>
  </div>
}

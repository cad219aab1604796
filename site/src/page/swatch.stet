import ../rules/materials { Material }

// A dot in a material's color.
pub view Swatch(material: Material) {
  (r, g, b) = (material.color >> 16, (material.color >> 8) & 255, material.color & 255)

  <i class="swatch" style.background-color="rgb({r} {g} {b})"></i>
}

// How each material looks: its color, and the hatching that's drawn over that.
import ../rules/trench { Material }

// A tile's color, ink, width, height and hatching.
table tile_of(material: Material) -> (Literal, Literal, Int, Int, Str) {
  :topsoil => ("#5d4632", "#8a7050", 22, 18, "M4 2v6m0-2l-2 2M15 10v6m0-3l3 2")
  :loam    => ("#8d6844", "#5f4328", 26, 20, "M3 7l5-4M16 17l5-4M19 5h.1M7 15h.1")
  :silt    => ("#9a9876", "#6c6b4d", 26, 12, "M2 3h6M15 9h6M18 3h.1M5 9h.1")
  :clay    => ("#cf9356", "#9c6531", 36, 12, "M1 3h20M19 9h16")
  :sand    => ("#e6cb8c", "#a8874a", 16, 14, "M2 2h.1M10 4h.1M6 8h.1M14 10h.1M3 12h.1")
  :gravel  => ("#c2ad8a", "#85724f", 32, 24, "M3 6a4 3 0 1 0 0-.1M19 17a5 3 0 1 0 0-.1M21 5a2 2 0 1 0 0-.1M8 18h.1")
  :ash     => ("#46423f", "#8e8780", 24, 18, "M3 3l4 4m0-4l-4 4M16 12l3 3m0-3l-3 3M17 4h.1M6 14h.1")
  :peat    => ("#4f4a30", "#7b754d", 28, 14, "M1 4q4-4 8 0t8 0M13 11q3-3 7 0t7 0")
  :refuse  => ("#6d5560", "#b39ca3", 38, 30, "M4 9q4-6 10-3M23 22l8 3m0-2v4m-8-7v4M28 6h.1M9 22h.1")
  :mortar  => ("#ede3cf", "#b3a586", 26, 20, "M3 7l3-4 2 4zM16 17l2-4 3 4zM19 5h.1M7 15h.1")
  :stone   => ("#b4b2aa", "#6f6d66", 44, 36, "M3 2h22l2 13H1zM31 3l11-1v13H30zM2 20h11l1 13H2zM18 20l23 1 1 12H17z")
  :brick   => ("#b9714f", "#7d4229", 46, 34, "M4 9l14-5 1 4-14 5zM27 20l13 5-1 4-13-5zM33 7h.1M10 26h.1")
}

// A fill can't have text put into its address, so each one is spelled out.
table fill_of(material: Material) -> Literal {
  :topsoil => "url(#soil-topsoil)"
  :loam    => "url(#soil-loam)"
  :silt    => "url(#soil-silt)"
  :clay    => "url(#soil-clay)"
  :sand    => "url(#soil-sand)"
  :gravel  => "url(#soil-gravel)"
  :ash     => "url(#soil-ash)"
  :peat    => "url(#soil-peat)"
  :refuse  => "url(#soil-refuse)"
  :mortar  => "url(#soil-mortar)"
  :stone   => "url(#soil-stone)"
  :brick   => "url(#soil-brick)"
}

// The page draws this once, so that any of its pictures can be filled with a material.
pub view Patterns() {
  <svg class="patterns" aria-hidden="true">
    <defs>
      for material in Material.all {
        (color, ink, width, height, hatching) = tile_of(material)
        <pattern
          id="soil-{material.name}"
          width={width}
          height={height}
          patternUnits="userSpaceOnUse"
        >
          <rect width={width} height={height} fill={color}/>
          <path d={hatching} stroke={ink}/>
        </pattern>
      }
    </defs>
  </svg>
}

// Fills a shape with a material.
pub view Soil(material: Material, ...path) {
  <path ... fill={fill_of(material)} fill-rule="evenodd"/>
}

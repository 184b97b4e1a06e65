// Drawings of packages. Each stands on the bottom of a square that's 120 units wide.
import icons { Icon }
import ../basket/item { Pack, Product }
import ../rules/quote { Quote }

table outline(pack: Pack) -> Literal {
  :bag     => "M22 8H98L95 21Q106 62 95 107L98 120H22L25 107Q14 62 25 21Z"
  :carton  => "M38 3H82V11L90 30V120H30V30L38 11Z"
  :bottle  => "M52 0H68V14C68 28 85 30 85 48V113Q85 120 78 120H42Q35 120 35 113V48C35 30 52 28 52 14Z"
  :can     => "M14 60Q60 46 106 60V113Q60 127 14 113Z"
  :jar     => "M32 14H88V32Q95 36 95 46V110Q95 120 85 120H35Q25 120 25 110V46Q25 36 32 32Z"
  :box     => "M20 22L30 10H102V108L92 120H20Z"
  :rolls   => "M12 26Q12 14 36 14T60 24Q60 14 84 14T108 26V110Q108 120 84 120T60 113Q60 120 36 120T12 110Z"
  :stack   => "M8 48Q60 16 112 48V108Q60 132 8 108Z"
  :tray    => "M6 72Q8 44 24 44T42 66Q44 44 60 44T78 66Q80 44 96 44T114 72L106 120H14Z"
  :phone   => "M39 4H81Q90 4 90 13V111Q90 120 81 120H39Q30 120 30 111V13Q30 4 39 4Z"
  :blender => "M36 2H84V9L75 62H81L92 120H28L39 62H45L36 9Z"
}

// The darker parts, such as a cap or a seam.
table shading(pack: Pack) -> Literal {
  :bag     => "M22 8H98L95 19H25ZM25 109H95L98 120H22Z"
  :carton  => "M38 11H82L90 30H30Z"
  :bottle  => "M52 0H68V11H52ZM35 104H85V108H35Z"
  :can     => "M14 109Q60 123 106 109V113Q60 127 14 113Z"
  :jar     => "M32 14H88V31H32Z"
  :box     => "M92 22L102 10V108L92 120Z"
  :rolls   => "M59 24H61V113H59Z"
  :stack   => "M8 103Q60 127 112 103V108Q60 132 8 108Z"
  :tray    => "M12 108H108L106 120H14Z"
  :phone   => "M34 14Q34 9 39 9H81Q86 9 86 14V110Q86 115 81 115H39Q34 115 34 110Z"
  :blender => "M36 2H84V9H36ZM39 62H81L82 68H38ZM83 16H97L92 48H77L78 43H88L91 21H82Z"
}

// The paler parts, such as glass or what shows of the contents.
table lighting(pack: Pack) -> Literal {
  :bag     => "M30 26Q22 62 30 100Q27 62 34 26Z"
  :carton  => "M38 3H82V9H38Z"
  :bottle  => "M54 17Q52 29 41 40L40 47Q54 33 57 17Z"
  :can     => "M14 60Q60 46 106 60Q60 74 14 60Z"
  :jar     => "M30 44H34V108H30Z"
  :box     => "M20 22L30 10H102L92 22Z"
  :rolls   => "M15 26a21 8 0 0 0 42 0a21 8 0 0 0-42 0M29 26a7 3 0 0 1 14 0a7 3 0 0 1-14 0"
  :stack   => "M8 48Q60 16 112 48Q60 68 8 48ZM8 50Q60 70 112 50V54Q60 74 8 54ZM8 56Q60 76 112 56V60Q60 80 8 60Z"
  :tray    => "M6 72Q8 44 24 44T42 66Q44 44 60 44T78 66Q80 44 96 44T114 72Z"
  :phone   => "M53 12H67V15H53Z"
  :blender => "M36 9H84L75 62H45Z"
}

// How far down the middle of the label is.
table label_y(pack: Pack) -> Int {
  :can or :stack or :tray or :blender          => 92
  :bottle or :carton or :jar or :box or :rolls => 74
  :bag or :phone                               => 63
}

// The scale at which `quote` is drawn beside `other`, so that their areas go by their sizes.
pub fn scale_beside(quote: Quote, other: Quote) -> F64 {
  claim never panics

  if quote.unit != other.unit { return 1.0 }
  (F64(quote.size) / F64(max(quote.size, other.size))).sqrt()
}

// `ghost` is the scale of a dashed outline, which shows how large the package used to be.
pub view Package(
  product: Product,
  emblem: icons.Drawing,
  scale: F64 = 1.0,
  ghost: F64? = none,
  ...svg,
) {
  <svg
    class="package tint-{product.tint.name} pack-{product.pack.name}"
    viewBox="0 -2 120 124"
    aria-hidden="true"
    ...
  >
    <g class="scaled solid" style.scale="{scale.round_to(3)}">
      <path class="body" d={outline(product.pack)}/>
      <path class="shade" d={shading(product.pack)}/>
      <path class="shine" d={lighting(product.pack)}/>
      if product.pack == :rolls {
        <path class="shine" d={lighting(:rolls)} transform="translate(48 0)"/>
      }
      <g transform="translate(60 {label_y(product.pack)})">
        <rect class="label" x="-22" y="-20" width="44" height="40" rx="9"/>
        <g transform="translate(-10 -16)">
          <svg width="20" height="20"><Icon name={emblem} class="emblem"/></svg>
        </g>
        <text y="13">{product.brand}</text>
      </g>
    </g>
    if ghost is some(was) {
      <path class="scaled ghost-outline" d={outline(product.pack)} style.scale="{was.round_to(3)}"/>
    }
  </svg>
}

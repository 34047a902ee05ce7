// The kit from above. Each piece has a ring that's divided by who has played it, and says what it
// would cost the viewer.
import ../../share/gear { Place }
import ../../share/prices { Currency }
import ../../src/kit { KitPiece }
import ./stakes { color_of }
import ./wording { money, percent }

type Shape = cymbal | drum | kick

// `x` and `y` are its center.
data Outline { shape: Shape, x: Int, y: Int, width: Int, height: Int }

fn round(shape: Shape, x: Int, y: Int, size: Int) -> Outline {
  Outline { shape, x, y, width: size, height: size }
}

table outline_at(place: Place) -> Outline? {
  :hi_hats     => round(:cymbal, 104, 328, 124)
  :splash      => round(:cymbal, 56, 56, 84)
  :left_crash  => round(:cymbal, 164, 158, 140)
  :right_crash => round(:cymbal, 580, 80, 132)
  :ride        => round(:cymbal, 668, 238, 156)
  :china       => round(:cymbal, 700, 406, 104)
  :snare       => round(:drum, 266, 352, 124)
  :high_tom    => round(:drum, 316, 206, 108)
  :mid_tom     => round(:drum, 460, 206, 114)
  :floor_tom   => round(:drum, 518, 366, 136)
  :kick        => Outline { shape: :kick, x: 388, y: 66, width: 176, height: 92 }
  :elsewhere   => none
}

pub view KitDrawing(pieces: List<KitPiece>, currency: Currency) {
  <svg class="kit" viewBox="0 0 776 476" role="group" aria-label="The kit from above">
    <defs>
      <radialGradient id="bronze" cx="0.38" cy="0.32" r="0.8">
        <stop offset="0" stop-color="#f9e3a3"/>
        <stop offset="0.55" stop-color="#e0b057"/>
        <stop offset="1" stop-color="#b47f2e"/>
      </radialGradient>
    </defs>
    <circle class="throne" cx="390" cy="420" r="34"/>
    <path class="sticks" d="M372 396 L402 300 M410 396 L378 300"/>
    for piece in pieces {
      outline = outline_at(piece.details.place) else continue
      <DrawnPiece piece={piece} outline={outline} amount={money(piece.my_amount, currency)}/>
    }
  </svg>
}

view DrawnPiece(piece: KitPiece, outline: Outline, amount: Str) {
  <g class="piece" transform="translate({outline.x} {outline.y})">
    <a href="/kit/{piece.spot_id}" aria-label="{piece.details.name}, your share {amount}">
      <Edge outline={outline} grow={8} class="track"/>
      for i, stake in piece.stakes key stake.drummer.id {
        before = percent(piece.stakes[..i].sum(earlier => earlier.minutes), piece.minutes)
        length = percent(stake.minutes, piece.minutes)
        <Edge
          outline={outline}
          grow={8}
          class="arc color-{color_of(stake.drummer)}"
          pathLength="100"
          stroke-dasharray="{length.to_fixed(1)} 100"
          stroke-dashoffset="{(0.0 - before).to_fixed(1)}"
        />
      }
      if outline.shape is :cymbal {
        <Edge outline={outline} grow={0} fill="url(#bronze)"/>
        for groove in 1..=4 {
          <Edge outline={outline} grow={-6 * groove} class="groove"/>
        }
      } else {
        <Edge outline={outline} grow={-2} class="head"/>
      }
      <text class="name" y="-8">{shortened(piece.details.name, outline.width / 8)}</text>
      <text class="amount" y="14">{amount}</text>
      if piece.broken is not none {
        <g class="warning-sign" transform="translate(0 {-outline.height / 2 + 14})">
          <circle r="14"/>
          <path d="M0 -7 V1 M0 7 V7"/>
        </g>
      }
    </a>
  </g>
}

// The outline, made larger all round by `grow`. A circle is a square whose corners are fully
// rounded, so this draws the kick too.
view Edge(outline: Outline, grow: Int, ...rect) {
  (width, height) = (outline.width + 2 * grow, outline.height + 2 * grow)
  corner = if outline.shape is :kick { 14 + grow } else { width / 2 }
  <rect x={-width / 2} y={-height / 2} width={width} height={height} rx={corner} .../>
}

fn shortened(name: Str, limit: Int) -> Text {
  if name.char_count() <= limit { name } else { "{name.first_bytes(limit - 1).trim()}…" }
}

expect shortened("Snare head", 10) == "Snare head" and shortened("Snare head", 7) == "Snare…"

// A drawing of the trial order. Its centre is at 0, 0.
import ../sketch { Food, Sketch }

const turn = 6.283185307179586

// Stepping round by the golden angle spreads pieces evenly, as it does a sunflower's seeds.
const golden_turn = 0.381966

const pieces_on_slices = 22
const pieces_of_each_topping = 7

pub view Plate(picture: Sketch) {
  live scale = 0.74 + 0.26 * F64(picture.fullness) / 100.0

  <svg class="plate" viewBox="-50 -50 100 100" aria-hidden="true">
    <g class="food" style.scale="{@scale}">
      <circle r="48" cy="2" fill="black" opacity="0.14"/>
      <circle r="48" fill={if picture.is_pizza { "#dfa04f" } else { "#fdfcf8" }}/>
      if picture.rim is some(filling) {
        <circle
          class="rim"
          r="44"
          fill="none"
          stroke={filling.ground}
          stroke-width="4"
          stroke-dasharray="7 4.5"
          stroke-linecap="round"
        />
      }
      <circle r="40" fill={if picture.is_pizza { "#c8402a" } else { "#e9e3d5" }}/>
      <Slices foods={picture.slices}/>
      for layer, food in picture.scattered key layer {
        <g class="topping" data-food={food}>
          for n in 0..pieces_of_each_topping {
            <Piece
              food={food}
              number={n}
              count={pieces_of_each_topping}
              offset={0.13 + 0.29 * F64(layer)}
            />
          }
        </g>
      }
    </g>
  </svg>
}

view Slices(foods: List<Food>) {
  for at, food in foods key at {
    <g class="slice" data-food={food}>
      if foods.size == 1 {
        <circle r="38" fill={food.ground}/>
      } else {
        (from_x, from_y) = point(38.0, F64(at) / F64(foods.size))
        (to_x, to_y) = point(38.0, F64(at + 1) / F64(foods.size))
        <path
          d="M0 0 L{from_x} {from_y} A38 38 0 0 0 {to_x} {to_y} Z"
          fill={food.ground}
          stroke="#00000030"
          stroke-width="0.8"
        />
      }
    </g>
  }
  for n in 0..pieces_on_slices {
    food =
      foods.get((bearing(n, 0.0) * F64(foods.size)).to_int_clamped(0, foods.size)) else continue
    <Piece food={food} number={n} count={pieces_on_slices} offset={0.0}/>
  }
}

view Piece(food: Food, number: Int, count: Int, offset: F64) {
  live place = point(34.0 * ((F64(number) + 0.5) / F64(count)).sqrt(), bearing(number, offset))

  <g transform="translate({@place.0} {@place.1}) rotate({number * 67})" fill={food.bits}>
    match food.shape {
      :disc => <circle r="4.2" stroke="#00000022" stroke-width="0.7"/>
      :ring => <circle r="2.8" fill="none" stroke={food.bits} stroke-width="1.9"/>
      :leaf => <path d="M-5 0 Q0 -5.5 5 0 Q0 5.5 -5 0"/>
      :strip => <rect x="-4.5" y="-1.4" width="9" height="2.8" rx="1.2"/>
      :crumb => <path
        d="M-2 -1 h0 M2 -1.5 h0 M0 2 h0"
        stroke={food.bits}
        stroke-width="3"
        stroke-linecap="round"
      />
    }
  </g>
}

// How far round a piece is, as a fraction of a turn.
fn bearing(number: Int, offset: F64) -> F64 {
  turns = 0.07 + offset + F64(number) * golden_turn
  turns - turns.floor()
}

// Turns are counted anticlockwise from the top, so the first half is on the left.
fn point(radius: F64, turns: F64) -> (F64, F64) {
  (-radius * (turns * turn).sin(), -radius * (turns * turn).cos())
}

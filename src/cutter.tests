// A slow cutter, who works from the rules alone. The tests of several modules compare the game with
// her, so she shares none of its code for orders.
import ./cloth { Cloth }
import ./grid { Spot }

pub table Garment | key: Str | picks: Int | ends: Int | fee: Int {
  cap             | "4"      | 96         | 56        | 15
  waistcoat       | "5"      | 144        | 72        | 30
  skirt           | "6"      | 168        | 88        | 50
  jacket          | "7"      | 192        | 96        | 70
}

// `changed[end][pick]` counts the changed crossings that are both above that end and left of that
// pick.
pub type Survey { changed: List<List<Int>> }

pub fn Survey.new(cloth: Cloth) -> Survey {
  var changed: List<List<Int>> = [List.filled(289, 0)]
  for end in 0..144 {
    var row: List<Int> = [0], so_far = 0
    for pick in 0..288 {
      spot = Spot { pick, end }
      if cloth.fabric.at(spot) != cloth.draft.crossing(spot) { so_far += 1 }
      row.push(changed[end][pick + 1] + so_far)
    }

    changed.push(row)
  }

  Survey { changed }
}

// Whether the piece would be clean if it were chalked with the cursor here.
pub fn Survey.is_clean(self, garment: Garment, cursor: Spot) -> Bool {
  (right, bottom) = (min(cursor.pick + garment.picks, 288), min(cursor.end + garment.ends, 144))
  (left, top) = (right - garment.picks, bottom - garment.ends)
  @changed[bottom][right] - @changed[bottom][left] == @changed[top][right] - @changed[top][left]
}

pub fn Survey.clean_spot(self, garment: Garment) -> Spot? {
  for end in 0..=144 - garment.ends {
    for pick in 0..=288 - garment.picks {
      if @is_clean(garment, Spot { pick, end }) { return Spot { pick, end } }
    }
  }

  none
}

pub data Cut { garment: Garment, cursor: Spot }

// What to cut from each cloth, if anything.
pub type Plan = List<Cut?>

pub fn fees(plan: Plan) -> Int { plan.sum(cut => cut?.garment.fee else 0) }

// Tries every way to share the orders among the cloths.
pub fn best_plan(surveys: [Survey]) -> Plan {
  var plans: List<Plan> = [[]]
  for survey in surveys {
    var cuts: List<Cut?> = [none]
    for garment in Garment.all {
      if survey.clean_spot(garment) is some(cursor) { cuts.push(Cut { garment, cursor }) }
    }

    plans = plans.flat_map(plan => {
      allowed =
        cuts.filter(cut => cut is none or plan.all(earlier => earlier?.garment != cut?.garment))
      allowed.map(cut => plan + [cut])
    })
  }

  plans.max_by(plan => fees(plan)) else panic("cutting nothing is always a plan")
}

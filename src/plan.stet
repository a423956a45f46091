// Shooting days, and each part's place on one. Nothing here touches the database.
import json { Json }
import sql { Row }
import time { Date }
import ./script { PartId }

pub type UnitNumber = Int where 1 <= it <= 9

pub data Day { date: Date, unit: UnitNumber }
pub Day is Json
pub Day is Row

// A part as a plan names it, since its id only means something within its episode.
pub data PartName { episode: Int, part: PartId }
pub PartName is Json
pub PartName is Row

// A day's parts are shot in the order of their positions, which sort as words do.
pub data Place { day: Day, position: List<Int> }
pub Place is Row

// Places for `count` more parts, at the end of a day whose parts have the places `taken`.
pub fn places_after(day: Day, taken: [Place], count: Size) -> List<Place> {
  claim result.size == count and every place in result { place.day == day }

  // They keep their order, and come after every part that's already there.
  claim every at in 1..count { result[at - 1].position < result[at].position }
  claim every place in result {
    every earlier in taken { earlier.position < place.position }
  }

  // Nor can one of those overtake them when it's split, which lengthens its position.
  claim every place in result {
    every earlier in taken {
      every rest: List<Int> { earlier.position + rest < place.position }
    }
  }

  start = taken.map(place => place.position[0] + 1).max() else 0
  List.filled_by(count, at => Place { day, position: [start + at] })
}

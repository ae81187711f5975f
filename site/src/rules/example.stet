// The exercise that a first visit starts with. The places and figures are made up.
import ./area { Details }
import ./exercise { Exercise }

const areas = [
  Details { name: "Larch forest", size: 1.5, estimate: 32, speed: 2, width: 25 },
  Details { name: "Summit trail", size: 0.6, estimate: 22, speed: 3, width: 30 },
  Details { name: "Stream gully", size: 0.3, estimate: 16, speed: 1, width: 20 },
  Details { name: "High pasture", size: 2, estimate: 12, speed: 3.5, width: 60 },
  Details { name: "Boulder field", size: 1.2, estimate: 8, speed: 1, width: 15 },
]

pub fn lost_walker() -> Exercise {
  claim result.searches.is_empty()

  var example = Exercise.blank()
  for details in areas {
    example.add_area(details) catch _ { panic("the example has too many areas") }
  }

  example
}

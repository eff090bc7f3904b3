// A typical haul truck test, which the training lead can start from and then change.
import ../share/plan { Section, Terms }

pub fn sections(first_id: Int) -> List<Section> {
  (inspection, loading, hauling) = (first_id, first_id + 1, first_id + 2)
  (reversing, dumping) = (first_id + 3, first_id + 4)
  all_terms = [
    Terms {
      name: "Inspection",
      guidance: "Isolates the truck, walks around it, and tests the brakes and steering before moving off.",
      pass_days: 60,
    },
    Terms {
      name: "Loading",
      guidance: "Queues outside the swing radius, spots on the operator's signal, and stays in the cab.",
      cancels: [reversing],
    },
    Terms {
      name: "Hauling",
      guidance: "Keeps to the speed limits and following distance, and uses the retarder on ramps.",
      pass_days: 45,
    },
    Terms {
      name: "Reversing",
      guidance: "Sounds the horn, uses mirrors and cameras, and stops as soon as the spotter is out of sight.",
      pass_days: 21,
      cancels: [loading, dumping],
    },
    Terms {
      name: "Dumping",
      guidance: "Checks the windrow, backs up square to the edge, and lowers the body before driving away.",
      cancels: [reversing],
    },
    Terms {
      name: "Emergency stop",
      guidance: "Stops under control, makes the emergency radio call, and parks the truck safely.",
      pass_days: 14,
      cancels: [inspection, hauling],
    },
  ]

  List.filled_by(all_terms.size, at => Section { id: first_id + at, terms: all_terms[at] })
}

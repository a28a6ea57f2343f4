// The new timetable beside the old module's, for one voyage.
import ./pricing { PricedVoyage, price }
import ./search { cheapest_timetable }
import ./shore { old_timetable }
import ./timetable { Fault, Passage, first_fault }
import ./voyage { Voyage }

pub type Comparison {
  pub readonly voyage: PricedVoyage,
  pub readonly new_passages: List<Passage>,
  pub readonly old_passages: List<Passage>,
  pub readonly old_fault: Fault?,  // The first rule that the old timetable breaks.
}

pub fn compare(asked: Voyage) -> Comparison {
  voyage = price(asked)
  new_passages = cheapest_timetable(voyage)
  old_passages = old_timetable(asked)
  old_fault = first_fault(voyage, old_passages)
  Comparison { voyage, new_passages, old_passages, old_fault }
}

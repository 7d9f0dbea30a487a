// The parts of the workshop list that a wheel is in, for the diagram and the wheel's own panel.
import ../rules/vehicle { Wheel }
import ../rules/workshop { Part }
import ../state
import ./words

pub view WorkshopMarks(wheel: Wheel) {
  for part in Part.all {
    tire = state.workshop_list.tires_in(part).first_where(it => it.wheel == wheel) else continue
    <span class="mark" data-part={part.name}>
      {part.label}
      if tire.is_estimated { <span>" {words.depth(tire)}"</span> }
    </span>
  }
}

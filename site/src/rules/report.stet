// What's kept of the last audit that was closed.
import json { Json }
import time
import ./fleet { Fleet }
import ./moves { Story }
import ./tire { Tire }
import ./workshop { WorkshopList }

pub data Report {
  date: time.Date,
  checked: Size,
  stories: List<Story>,
  fleet: Fleet,                         // These are the records as the audit left them.
  workshop_list: WorkshopList? = none,  // Older versions didn't make one.
}

pub Report is Json

pub fn Report.unaccounted(self) -> List<Tire> {
  claim result.all(tire => @fleet.tires.get(tire.serial) == tire)
  claim result.all_distinct(tire => tire.serial)
  claim every _, tire in @fleet.tires { result.has(tire) == (tire.place is :missing(_)) }

  @fleet.tires.values().filter(tire => tire.place is :missing(_))
}

// Decides where the water goes. So far it only uses up what the tanks begin with.

import ./day { Day }
import ./mill { Transfer }
import ./router { Router }

pub fn plan(day: Day) -> List<Transfer> {
  var router = Router(day)
  router.transfers(router.usual_choices())
}

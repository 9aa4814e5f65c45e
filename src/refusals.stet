import error

// Why a step can't be taken on a claim. The name is the error's code.
pub table Refusal      | message: Literal {
  closed               | "The claim is closed."
  already_named        | "A truck has already been named."
  same_property        | "The claim is for that property already."
  already_filed        | "Its resident has another pending claim for that damage."
  site_moved           | "The site has just been corrected. Look at the evidence again."
  road_redrawn         | "The site's road has just been redrawn. Look at the evidence again."
  wrong_side           | "Going that way, the truck had the object on its left."
  truck_elsewhere      | "The truck's log is whole, and shows that it was elsewhere."
  truck_retired        | "That truck had been retired, and has no log for the period."
  truck_not_in_service | "That truck wasn't yet in service, and has no log for the period."
  needs_direction      | "The log shows no such pass, so say which way the truck went."
  needs_note           | "The log doesn't make that truck likely, so add a note that says why it is."
  truck_released       | "A supervisor has released that truck from this claim."
  truck_is_likely      | "The logs show a likely truck, whose operator has to answer."
  not_asked            | "The claim isn't waiting for an operator's answer."
  not_disputed         | "Responsibility isn't contested, and no answer is overdue."
  not_answered         | "The claim is still with a dispatcher, or waiting for its operator's answer."
  already_paid         | "That object has already been paid for in this storm."
  wrong_feet           | "Give fence_feet for a fence, and not for a mailbox."
  nothing_due          | "The schedule gives nothing for that claim."
  not_paid             | "That object hasn't been paid for in this storm."
  not_ruled_out        | "The logs don't rule out every truck. A gap isn't proof that one didn't pass."
}

pub fn Refusal.error(self) -> error.Error { error.conflict("{@message}", code: "{self}") }

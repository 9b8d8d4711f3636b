// The steps that Dad takes for one line. Like the rest of his thinking, they come only from what he
// heard.
import ./dad { Choice, Mind }
import ./house { Room }
import ./line { Heard }

// One instruction, what he knew before and after it, and what he chose to do.
pub data Step { before: Mind, heard: Heard, choice: Choice, after: Mind }

pub fn Step.new(before: Mind, heard: Heard) -> Step {
  var after = copy before
  choice = after.listen(heard)
  Step { before, heard, choice, after }
}

// The room that he walks to first, to get to the thing.
pub fn Step.walk(self) -> Room? {
  if @choice.order()?.thing() is not none and @after.room != @before.room {
    @after.room
  } else {
    none
  }
}

// Where he is as he acts on his choice.
pub fn Step.room(self) -> Room { @walk() else @before.room }

pub fn Step.is_out_of_reach(self) -> Bool {
  @choice.order()?.thing_to_reach() is some(thing) and thing.room != @room()
}

// Made-up family trees, for testing the ribbon with no lamp behind it.
import ./rules/family { Origin }
import ./rules/tank { BlobId }

pub type Event = spoon | split | merger | scoop

pub data History { origins: List<Origin> = [], alive: List<BlobId> = [] }

// `choice` picks the blob, and whether it splits in two or three. If there are too few blobs for
// the event, a spoonful comes instead.
pub fn History.add(edit self, event: Event, choice: u8) {
  first = @origins.size
  if event == :split and @alive.size > 0 {
    parent = @end_one(choice)
    @origins += List.filled(2 + choice % 2, Origin.split(parent))
  } else if event == :merger and @alive.size > 1 {
    one = @end_one(choice)
    other = @alive.remove(@alive.size - 1)
    @origins.push(:merger(one, other))
  } else if event == :scoop and @alive.size > 0 {
    _ = @end_one(choice)
  } else {
    @origins.push(:spoon(:rose, choice % 128))
  }

  for id in first..@origins.size { @alive.push(id) }
}

fn History.end_one(edit self, choice: u8) -> BlobId { @alive.remove(choice % @alive.size) }

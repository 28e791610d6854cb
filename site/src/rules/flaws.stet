// Why a lamp that comes from a file or from storage is refused.

pub table Flaw   | text: Str {
  unreadable     | "The browser couldn't read it."
  not_a_lamp     | "It isn't a lamp's file."
  damaged        | "It's damaged, or part of it is missing."
  glass          | "Its glass isn't a vessel that can be drawn."
  heaters        | "Its heaters couldn't be set that way."
  warmth         | "It's hotter or colder than a lamp can be."
  totals         | "Its wax and its jars don't add up."
  blobs_touch    | "Two of its blobs touch."
  blob_in_pieces | "One of its blobs is in pieces."
  tree           | "Its family tree is broken."
  ribbon         | "Its ribbon doesn't match its family tree."
}

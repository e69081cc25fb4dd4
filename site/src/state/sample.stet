// The scene that a first visit opens with. One speech is too fast on purpose, and one name is
// used only once.

pub const script = """
  // The Light at Skerry Point. Change anything.

  [0:01] MARA: You kept the light on. All these years, with no ships coming and nobody paying you, you climbed those stairs every night.
  TOMAS: Somebody had to. [0:11]

  [0:12] MARA: Did you read my letters?
  TOMAS: Twice.
  The ferry stopped running in October, and nobody told the post office. They all arrived on the same morning. [0:23]

  [0:24] MARA: Then you know perfectly well why I came back, and you know that I can't stay. [0:28]

  [0:29] RADIO: Gale warning for Rockall and Malin. Southwest eight, rising nine later.
  TOMAS: Well, you can stay until morning. | I'll put the kettle on.
  """

pub const cuts = "70, 168, 230, 280, 350, 476, 564, 684, 820, 930"

const voice_colors = 5

// Which of the classes voice-0 to voice-5 colors a speaker. The first is for nobody in particular.
pub fn voice(speaker: Int?) -> Int { speaker.map(index => index % voice_colors + 1) else 0 }

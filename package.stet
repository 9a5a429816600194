stet 55 sha384:26ddffcae810c9e652173bd82c143449b901fbec22662ef3d37be99e9c436ea6b13803723d2f2c6d0cbd96cded67af8a

// The game reaches no file, host or program.
limits src/main.stet
  only src/main may use ports
  // The examiner's modules can't look into the mind, or at what really happened.
  only src/main, src/screen, src/interview, src/memories may use src/mind.stet
  only src/main, src/screen, src/ending, src/debrief, src/verdict may use src/memories.stet, src/interview.stet

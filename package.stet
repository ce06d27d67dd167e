stet 55 sha384:26ddffcae810c9e652173bd82c143449b901fbec22662ef3d37be99e9c436ea6b13803723d2f2c6d0cbd96cded67af8a

// All that this program may access. If its code needs more, stet check says what to add.
limits src/main.stet
  may listen on $--listen
  may read $BACKUP_SENT
  may edit $--data, data
  nobody may use saved_state.Tx.skip_proof

  // A paper's connection can't reach the editors' commands. Nothing calls privacy.stet.
  only src/talk may use src/editor_session.stet
  only src/editor_session, src/privacy may use src/desk.stet, src/corrections.stet, src/messages.puzzle
  only src/editor_session may use src/schedules.stet, src/shortages.shortages, src/traces.stet
  only src/paper_session, src/privacy may use src/feed.stet, src/messages.delivery
  nobody may use src/privacy.stet

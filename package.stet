stet 55 sha384:26ddffcae810c9e652173bd82c143449b901fbec22662ef3d37be99e9c436ea6b13803723d2f2c6d0cbd96cded67af8a

// All that this program may access. If its code needs more, stet check says what to add.
limits src/main.stet
  may listen on ($HOST or 127.0.0.1):($PORT or 8080)
  may read $BACKUP_SENT
  // `including` lets an operator link a subfolder to another disk, which they name in MORE_DATA.
  may edit ($DATA or data) including $MORE_DATA
  // These read or change records that are still secret.
  only src/boxes may use src/scans.Scans.box_records
  only src/ceremony may use src/scans.Scans.totals
  only src/discrepancies may use src/scans.disclose_to
  only src/blindness may use src/scans.Scans.alter
  // These lists are only shown, and no error, risk, decision or pull list may depend on them.
  only src/rounds may use src/discrepancies.stet
  // Only its owner changes a password, by giving the old one. Whoever could reset one could act as
  // any board or observer.
  nobody may use members.set_password, server/password_reset
  // This can edit any account. It's only for the start that adds a new admin.
  only src/accounts may use members.allowed_by_app
  // A change that called this wouldn't be held to the proofs of `State.rules`.
  nobody may use saved_state.Tx.skip_proof

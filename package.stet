stet 55 sha384:26ddffcae810c9e652173bd82c143449b901fbec22662ef3d37be99e9c436ea6b13803723d2f2c6d0cbd96cded67af8a

// All that this program may access. If its code needs more, stet check says what to add.
limits src/main.stet
  may listen on ($HOST or 127.0.0.1):($PORT or 8080)
  may read $BACKUP_SENT
  // `including` lets an operator link a subfolder to another disk, which they name in MORE_DATA.
  may edit ($DATA or data) including $MORE_DATA
  // Either would let a change get round the proofs of `State.rules`.
  nobody may use saved_state.Tx.skip_proof, saved_state.Tx.act_for
  // Only the start and `transfer.fall_due` move a notice's end. The rules can't tell them from a job.
  only src/startup may use src/transfer.extend
  only src/main may use src/startup.stet
  // This lets a name go with no notice, so it's only for the route that asks for the password.
  only src/giving_up may use src/state.State.give_up
  // The rules don't see new accounts, so these leave POST /join as the only way for a publisher in.
  only src/accounts may use members.sign_up_and_log_in
  nobody may use members.sign_up, members.sign_up_by_name, members.sign_up_with_identity, members.add_account

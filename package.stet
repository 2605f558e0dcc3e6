stet 55 sha384:26ddffcae810c9e652173bd82c143449b901fbec22662ef3d37be99e9c436ea6b13803723d2f2c6d0cbd96cded67af8a

// All that this program may access. If its code needs more, stet check says what to add.
limits src/main.stet
  may listen on $--listen
  may read $BACKUP_SENT
  may edit $--data, data

  // Every change to the policy is previewed, and every cut is confirmed.
  only src/changes may use src/follows.Follows.cut
  only src/changes may use src/policy.Policy.decide, src/policy.Policy.keep
  only src/changes may use src/policy.Policy.forget, src/policy.Policy.adopt
  only src/session may use src/changes.confirm, src/changes.confirm_batch

  // The rules in src/state.stet are proved of every change.
  nobody may use saved_state.Tx.skip_proof

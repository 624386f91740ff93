stet 55 sha384:26ddffcae810c9e652173bd82c143449b901fbec22662ef3d37be99e9c436ea6b13803723d2f2c6d0cbd96cded67af8a

// All that this program may access. If its code needs more, stet check says what to add.
limits src/main.stet
  may listen on ($HOST or 127.0.0.1):($PORT or 8080)
  may read $BACKUP_SENT
  // `including` lets an operator link a subfolder to another disk, which they name in MORE_DATA.
  may edit ($DATA or data) including $MORE_DATA
  // Standings and evidence are for analysts, only reporters change the ledger, and only admins
  // the marks.
  only src/analysis, src/fairness, src/sender_list may use src/standings.stet
  only src/analysis may use src/history.stet, src/sender_list.page
  only src/history may use src/causes.stet, src/family_history.stet
  only src/sender_list may use src/sender_list.Baselines.find, src/sender_list.Baselines.keep
  only src/fairness, src/privacy, src/reports may use src/ledger.Ledger.add_batch, src/ledger.Ledger.add_correction, src/ledger.Ledger.add_reaction
  only src/shared_domains may use src/marks.Marks.set
  // A mailbox's row is found through Ledger.digest_of, which knows all of its digests.
  only src/ledger may use src/mailboxes.Mailbox.digest, src/mailboxes.Mailbox.old_digests
  // These are only there to be proved.
  nobody may use src/fairness.stet, src/privacy.stet
  only src/access may use http.SignedIn.admit, http.Anyone.admit

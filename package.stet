stet 55 sha384:26ddffcae810c9e652173bd82c143449b901fbec22662ef3d37be99e9c436ea6b13803723d2f2c6d0cbd96cded67af8a

// All that this program may access.
limits src/main.stet
  may listen on ($HOST or 127.0.0.1):($PORT or 8080)
  may connect to $DATABASE_URL

  // One file says which rows a statement can reach. Plain SQL can reach any.
  only src/access may use server/tables
  only src/assignments may use src/access.assignments_for, src/access.assignments_after_cut
  only src/routes/cuts may use src/access.pieces_to_cut, src/assignments.hand_over
  nobody may use db.unchecked

  // Every route takes one of that file's callers, which refuse a query's unknown names.
  nobody may use http.SignedIn.admit, verbs.HasRole.admit, http.Staff.admit, http.MaybeStaff.admit
  nobody may use http.Anyone.admit, http.IfSignedIn.admit, http.Visitor.admit

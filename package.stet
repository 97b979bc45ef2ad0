stet 55 sha384:26ddffcae810c9e652173bd82c143449b901fbec22662ef3d37be99e9c436ea6b13803723d2f2c6d0cbd96cded67af8a

// All that this program may access.
limits src/main.stet
  may listen on ($HOST or 127.0.0.1):($PORT or 8080)
  may connect to $DATABASE_URL

  // One module says which rows a statement can reach. Plain SQL can reach any.
  only src/access may use server/tables
  nobody may use db.unchecked

  // One module makes every change to a trip's plan.
  only src/access, src/revisions may use src/access.OwnTrip.plan_tables
  only src/revisions may use src/access.lost_by_closing

  // No route takes a caller whose role or token is unchecked.
  nobody may use http.SignedIn.admit, http.IfSignedIn.admit, http.Anyone.admit, http.Visitor.admit
  nobody may use verbs.HasRole.admit, http.Staff.admit, http.MaybeStaff.admit

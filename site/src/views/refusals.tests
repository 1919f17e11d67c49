// own_greeting.tests reads the others on the page. No greeting has been found that gets these two.
test explain {
  :outside_sky => "It would have to start outside the sky"
  :torn_apart  => "This wind would tear it apart"
}

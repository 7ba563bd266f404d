// The first screen, where a tester finds a device.
import ../../src/catalog
import ./layout { Layout }

view SearchScreen() at "/" in Layout {
  live results = await Server.catalog.search("", "", none, 1)
  live listings = @results.listings

  <h1>"Find a device"</h1>
  if @listings.is_empty() { <p>"The lab has no devices yet."</p> }
  for listing in @listings { <p>"{listing.tag} is on {listing.version}"</p> }
  <button on.click={Server.sign_out("/")}>"Sign out"</button>
}

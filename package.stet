stet 55 sha384:26ddffcae810c9e652173bd82c143449b901fbec22662ef3d37be99e9c436ea6b13803723d2f2c6d0cbd96cded67af8a

// All that this program may access.
limits src/main.stet
  may read $--setup
  may edit $--state
  may connect to config

  // A request leaves only through services.ask, which takes one of the gate's permits.
  only src/services may use web.Client.send
  only src/services, src/main may use network
  only src/main may use src/gate.Gate.new

// How closely the meter at the grid's bus has to show what's wanted. The claims write these figures
// out on purpose, so that an edit here can't loosen them.

// Half a kvar. Requests are in whole kvar, and one is met by anything that rounds to it.
//
// The controller and point.stet must agree on this. If the controller took a wider miss, the point
// would blame inverters that haven't run out. If it took only a narrower one, a request that's met
// would get "no convergence". trend.stet needs only some figure below the kvar between requests.
pub const request_mvar = 0.0005

// Half a kW, for the export limit. It needn't be the same figure as the request's.
pub const export_mw = 0.0005

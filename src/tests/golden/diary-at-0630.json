{"register":{"schedule":{"days":{"2027-01-07":[{"tag":{"number":1,"requester":"ann@trade.example","load":"Rebar","asked":{"window":"09:00-11:00"}},"lift":{"load_kg":1200,"rigging_kg":0,"pick_up":{"x":10.000,"y":-20.000},"set_down":{"x":10.000,"y":15.000}},"span":"09:00-09:30","route":{"crane":"TC1","arc":{"mast":{"x":0.000,"y":0.000},"jib":40.000,"from":{"x":10.000,"y":-20.000},"to":{"x":10.000,"y":15.000}}}}],"2027-01-08":[{"tag":{"number":2,"requester":"bob@trade.example","load":"Blocks","asked":{"window":"05:00-06:00","minutes":45}},"lift":{"load_kg":1200,"rigging_kg":0,"pick_up":{"x":10.000,"y":-20.000},"set_down":{"x":10.000,"y":15.000}},"span":"07:00-07:45","route":{"crane":"TC1","arc":{"mast":{"x":0.000,"y":0.000},"jib":40.000,"from":{"x":10.000,"y":-20.000},"to":{"x":10.000,"y":15.000}}},"held_until":{"date":"2027-01-07","minute":630}}]}},"histories":[{"requester":"ann@trade.example","load":"Rebar","load_key":"rebar","date":"2027-01-07","ids":["lift-5080cf6d15111edcd20fc71c675aac33@quay-street.example","1@trade.example"],"terms":{"rigging_kg":0,"minutes":30}},{"requester":"bob@trade.example","load":"Blocks","load_key":"blocks","date":"2027-01-08","ids":["lift-d9f2c93226f775ad06c8b5f1378fa531@quay-street.example","2@trade.example"],"terms":{"rigging_kg":0,"minutes":45},"offer":{"lift":{"load_kg":1200,"rigging_kg":0,"pick_up":{"x":10.000,"y":-20.000},"set_down":{"x":10.000,"y":15.000}},"slot":{"date":"2027-01-08","span":"07:00-07:45","route":{"crane":"TC1","arc":{"mast":{"x":0.000,"y":0.000},"jib":40.000,"from":{"x":10.000,"y":-20.000},"to":{"x":10.000,"y":15.000}}}},"ids":["lift-d9f2c93226f775ad06c8b5f1378fa531@quay-street.example","2@trade.example"]}}]},"answered":["5080cf6d15111edcd20fc71c675aac33","d9f2c93226f775ad06c8b5f1378fa531"],"texts":{"5080cf6d15111edcd20fc71c675aac33":"bbc096ac8f2e5317f6c1da6534a03703","d9f2c93226f775ad06c8b5f1378fa531":"f99204c83beb768252e240fbcf8658af"},"unsent":[]}
{"register":{"schedule":{"days":{"2027-01-07":[{"tag":{"number":1,"requester":"ann@trade.example","load":"Rebar","asked":{"window":"09:00-11:00"}},"lift":{"load_kg":1200,"rigging_kg":0,"pick_up":{"x":10.000,"y":-20.000},"set_down":{"x":10.000,"y":15.000}},"span":"09:00-09:30","route":{"crane":"TC1","arc":{"mast":{"x":0.000,"y":0.000},"jib":40.000,"from":{"x":10.000,"y":-20.000},"to":{"x":10.000,"y":15.000}}}},{"tag":{"number":1,"requester":"ann@trade.example","load":"Rebar","asked":{"window":"13:00-14:00","rigging_kg":800}},"lift":{"load_kg":1200,"rigging_kg":800,"pick_up":{"x":10.000,"y":-20.000},"set_down":{"x":10.000,"y":15.000}},"span":"13:00-13:30","route":{"crane":"TC1","arc":{"mast":{"x":0.000,"y":0.000},"jib":40.000,"from":{"x":10.000,"y":-20.000},"to":{"x":10.000,"y":15.000}}}}],"2027-01-08":[{"tag":{"number":3,"requester":"cy@trade.example","load":"Pipes","asked":{"window":"07:00-09:00"}},"lift":{"load_kg":1200,"rigging_kg":0,"pick_up":{"x":10.000,"y":-20.000},"set_down":{"x":10.000,"y":15.000}},"span":"07:45-08:15","route":{"crane":"TC1","arc":{"mast":{"x":0.000,"y":0.000},"jib":40.000,"from":{"x":10.000,"y":-20.000},"to":{"x":10.000,"y":15.000}}}},{"tag":{"number":2,"requester":"bob@trade.example","load":"Blocks"},"lift":{"load_kg":1200,"rigging_kg":0,"pick_up":{"x":10.000,"y":-20.000},"set_down":{"x":10.000,"y":15.000}},"span":"07:00-07:45","route":{"crane":"TC1","arc":{"mast":{"x":0.000,"y":0.000},"jib":40.000,"from":{"x":10.000,"y":-20.000},"to":{"x":10.000,"y":15.000}}}}]}},"histories":[{"requester":"ann@trade.example","load":"Rebar","load_key":"rebar","date":"2027-01-07","ids":["lift-0188e626ad5e8ea7904988f79d495f3f@quay-street.example","3@trade.example","lift-5080cf6d15111edcd20fc71c675aac33@quay-street.example","1@trade.example","lift-c20558a90a33b4127198f4a676832e35@quay-street.example","4@trade.example"],"terms":{"rigging_kg":800,"minutes":30}},{"requester":"bob@trade.example","load":"Blocks","load_key":"blocks","date":"2027-01-08","ids":["lift-ecf6be2221bcad2fcb23400393a98ebd@quay-street.example","6@trade.example","lift-d9f2c93226f775ad06c8b5f1378fa531@quay-street.example","2@trade.example"],"terms":{"rigging_kg":0,"minutes":45}},{"requester":"cy@trade.example","load":"Pipes","load_key":"pipes","date":"2027-01-08","ids":["lift-1e49c71c7bdb1a9b86272e73be2fbc19@quay-street.example","5@trade.example"],"terms":{"rigging_kg":0,"minutes":30}}]},"answered":["5080cf6d15111edcd20fc71c675aac33","d9f2c93226f775ad06c8b5f1378fa531","0188e626ad5e8ea7904988f79d495f3f","c20558a90a33b4127198f4a676832e35","1e49c71c7bdb1a9b86272e73be2fbc19","ecf6be2221bcad2fcb23400393a98ebd"],"texts":{"5080cf6d15111edcd20fc71c675aac33":"bbc096ac8f2e5317f6c1da6534a03703","d9f2c93226f775ad06c8b5f1378fa531":"f99204c83beb768252e240fbcf8658af","0188e626ad5e8ea7904988f79d495f3f":"3de9af37d28620757270fa32ec25902d","c20558a90a33b4127198f4a676832e35":"bbc096ac8f2e5317f6c1da6534a03703","1e49c71c7bdb1a9b86272e73be2fbc19":"4f911a85ca8b4e144b820ed25dd92a92","ecf6be2221bcad2fcb23400393a98ebd":"89713b9c9c1b8f659c9f49db25e4a478"},"unsent":[]}
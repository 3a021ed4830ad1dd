{"ann":{"id":"m06648be69438fb9c176fb4209127e4fd","token":"s_feb0d05b44b0d87f734f83aa944a782b"},
"bo":{"id":"m06648be6947a0b97f04d6d2fc5ba3d93","token":"s_9c316712335c83180971334bf297bafb"},
"cy":{"id":"m06648be694b580b4742488fb20361d6a","token":"s_06adebfde161c39991016cbf03b50dd0"},
"forecast":{"today":"2027-01-08","systems":[{"id":"06648be694fb38451b4a8f66f4423d03","name":"Mail","known_through":"2029-06-15","duties":[{"id":"06648be694ff209b9c4d75517cd75cb4","name":"Updates","people_needed":1,"capable":[{"id":"m06648be69438fb9c176fb4209127e4fd","name":"ann"},{"id":"m06648be6947a0b97f04d6d2fc5ba3d93","name":"bo"}],"covered_through":"2029-06-15","known_through":"2029-06-15"}]}]},
"plan":{"today":"2027-01-08","until":"2028-01-08","handovers":[],"flags":[]}}

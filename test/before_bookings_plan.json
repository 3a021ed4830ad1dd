[{"duty":{"id":"0664892c56bcb81a91e81dfd75ed03a7","name":"Updates","system":"Mail"},"successor":{"id":"m0664892c5676e4ea18fd75127ccec9dc","name":"bo"},"replaces":{"id":"m0664892c5641a3ce1bad8dce6439f21e","name":"ann"},"standing":"agreed","timing":"on_time","sessions":[{"step":"watch","on":"2035-05-04","teacher":{"id":"m0664892c5641a3ce1bad8dce6439f21e","name":"ann"}},{"step":"perform","on":"2035-06-15","teacher":{"id":"m0664892c5641a3ce1bad8dce6439f21e","name":"ann"}}]},{"duty":{"id":"0664892c56b4e8525074fb8295e9c91f","name":"Backups","system":"Mail"},"successor":{"id":"m0664892c5676e4ea18fd75127ccec9dc","name":"bo"},"replaces":{"id":"m0664892c5641a3ce1bad8dce6439f21e","name":"ann"},"standing":"agreed","timing":"on_time","sessions":[{"step":"watch","on":"2035-06-14","teacher":{"id":"m0664892c5641a3ce1bad8dce6439f21e","name":"ann"}},{"step":"perform","on":"2035-06-15","teacher":{"id":"m0664892c5641a3ce1bad8dce6439f21e","name":"ann"}}]}]

{"deal":1,"moves":["open","move_on","dry_run"],"tried":[[
{"card":{"hall":{"shape":"fork","facing":"up","theme":"lobby","has_drain":false}},"spot":{"room":{"column":3,"row":0}}},
{"card":{"hall":{"shape":"bend","facing":"right","theme":"library","has_drain":false}},"spot":{"room":{"column":2,"row":0}}},
{"card":{"hall":{"shape":"fork","facing":"left","theme":"cellar","has_drain":false}},"spot":{"room":{"column":2,"row":1}}},
{"card":{"hall":{"shape":"bend","facing":"up","theme":"grotto","has_drain":true}},"spot":{"room":{"column":2,"row":2}}},
{"card":{"hall":{"shape":"bend","facing":"down","theme":"gallery","has_drain":false}},"spot":{"room":{"column":4,"row":0}}},
{"card":{"hall":{"shape":"fork","facing":"right","theme":"crypt","has_drain":false}},"spot":{"room":{"column":4,"row":1}}},
{"card":"chest","spot":{"room":{"column":4,"row":0}}},
{"card":{"key":"heart"},"spot":{"room":{"column":4,"row":1}}},
{"card":{"door":"heart"},"spot":{"passage":{"first":{"column":3,"row":0},"second":{"column":4,"row":0}}}}]]}

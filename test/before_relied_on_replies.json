{"ann":{"id":"m06648f0890c91c0f6580268f751a24e3","token":"s_fb24cbb24b843701f2de563adaf08a81"},
"bo":{"id":"m06648f089111bc87373214a393914651","token":"s_38b7fa73ddcd78ac114bb98bc4172e49"},
"cy":{"id":"m06648f08914fa1c52efc40805faee232","token":"s_9ab9aa6b45db90f32f9236c751f47645"}}

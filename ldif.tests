expect same_name(`cn=Lee\, Ann,dc=example`, `CN=Lee\2c Ann, DC=example`) == true
expect same_name(`cn=Lee\, Ann,dc=example`, `cn=Lee,dc=example`) == false
expect same_name(`cn=Lee, Ann,dc=example`, `cn=Lee,dc=example`) is none

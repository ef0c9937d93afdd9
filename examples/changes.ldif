version: 1

dn: ou=Interns,ou=People,dc=example,dc=com
changetype: add
objectClass: organizationalUnit
ou: Interns

dn: cn=Cy Fox,ou=Interns,ou=People,dc=example,dc=com
changetype: add
objectClass: inetOrgPerson
cn: Cy Fox
sn: Fox

dn: cn=Service Desk,dc=example,dc=com
changetype: modify
delete: member
member: cn=Bob Ray,ou=People,dc=example,dc=com
-
add: member
member: cn=Cy Fox,ou=Interns,ou=People,dc=example,dc=com
-

dn: cn=Lee\, Ann,ou=People,dc=example,dc=com
changetype: modify
delete: mail
mail: ann.lee@exmaple.com
-
add: mail
mail: ann.lee@example.com
-

dn: cn=Bob Ray,ou=People,dc=example,dc=com
changetype: delete

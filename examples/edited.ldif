version: 1

dn: ou=People,dc=example,dc=com
objectClass: organizationalUnit
ou: People

# The same entry, with its comma escaped another way.
dn: cn=Lee\2C Ann,ou=People,dc=example,dc=com
objectClass: inetOrgPerson
cn: Lee, Ann
sn: Lee
mail: ann.lee@example.com

dn: cn=Cy Fox,ou=Interns,ou=People,dc=example,dc=com
objectClass: inetOrgPerson
cn: Cy Fox
sn: Fox

dn: ou=Interns,ou=People,dc=example,dc=com
objectClass: organizationalUnit
ou: Interns

dn: cn=Service Desk,dc=example,dc=com
objectClass: groupOfNames
cn: Service Desk
member: cn=Lee\, Ann,ou=People,dc=example,dc=com
member: cn=Cy Fox,ou=Interns,ou=People,dc=example,dc=com

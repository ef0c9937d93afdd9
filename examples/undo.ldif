version: 1

dn: cn=Bob Ray,ou=People,dc=example,dc=com
changetype: add
objectClass: inetOrgPerson
cn: Bob Ray
sn: Ray
description:: ICBMZWF2ZXMgaW4gTWF5
jpegPhoto:: /9j/4AAQSkZJRgAB

dn: cn=Lee\, Ann,ou=People,dc=example,dc=com
changetype: modify
delete: mail
mail: ann.lee@example.com
-
add: mail
mail: ann.lee@exmaple.com
-

dn: cn=Service Desk,dc=example,dc=com
changetype: modify
delete: member
member: cn=Cy Fox,ou=Interns,ou=People,dc=example,dc=com
-
add: member
member: cn=Bob Ray,ou=People,dc=example,dc=com
-

dn: cn=Cy Fox,ou=Interns,ou=People,dc=example,dc=com
changetype: delete

dn: ou=Interns,ou=People,dc=example,dc=com
changetype: delete

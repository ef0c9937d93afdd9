version: 1

dn: ou=People,dc=example,dc=com
objectClass: organizationalUnit
ou: People

dn: cn=Lee\, Ann,ou=People,dc=example,dc=com
objectClass: inetOrgPerson
cn: Lee, Ann
sn: Lee
mail: ann.lee@exmaple.com

dn: cn=Bob Ray,ou=People,dc=example,dc=com
objectClass: inetOrgPerson
cn: Bob Ray
sn: Ray
description:: ICBMZWF2ZXMgaW4gTWF5
jpegPhoto:: /9j/4AAQSkZJRgAB

dn: cn=Service Desk,dc=example,dc=com
objectClass: groupOfNames
cn: Service Desk
member: cn=Lee\, Ann,ou=People,dc=example,dc=com
member: cn=Bob Ray,ou=People,
 dc=example,dc=com
